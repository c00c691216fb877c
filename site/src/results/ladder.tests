import ../rules/fixtures { in_the_channel, spot_on }

test "the bands of a bar follow one another" {
  expect of(in_the_channel, []).bars[3].bands == [
    Band { action: :warning, from: 0, to: 10.34 },
    Band { action: :correction, from: 10.35, to: 20.15 },
    Band { action: :next_edition, from: 20.16, to: 25 },
  ]
}

test "both ends of every band get its action" (report: Report, north: u8, west: u8) {
  position = spot_on(:sea, north, west)
  for bar in of(Report { ..report, position }, []).bars {
    for band in bar.bands {
      for reading in [band.from, band.to] {
        expect decisions.decide_for(bar.chart, Report { ..report, position, reading }, []).action()
          == band.action
      }
    }
  }
}
