import ../rules/fixtures { amendment_on_724 }
import ../rules/position { Position }

test "figures at one spot are written clear of each other and of the soundings, on the sheet" {
  position = each(Position { north: 8, west: 18.56 }, Position { north: 6, west: 15 })
  issued = [1, 2, 3].map(serial => Amendment { ..amendment_on_724(serial, 6), position })
  var written = soundings.printed_on(:channel).map(it => point_of(it.position).on_sheet(:channel))
  for label in of(:channel, issued).labels {
    expect written.all(it => it.distance_to(label.place) >= 16.0)
    expect 20.0 < label.place.distance_to(label.spot) < 50.0 and label.place.y < 595.0
    written.push(label.place)
  }
}
