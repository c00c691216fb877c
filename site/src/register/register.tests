import ../rules/fixtures { in_the_channel }
import ../rules/position { Position }
import ../rules/report { Feature }

const today = Date { year: 2027, month: 1, day: 8 }

// Small craft clear this, so it needs a Notice but no warning.
const harmless = Report { ..in_the_channel, reading: 12, ships: :small_craft }

test "issuing changes only the first line of each draft, and keeps each chart's own figure" {
  var register = Register()
  drafts = notices.draft(in_the_channel, [])
  notice = register.issue(in_the_channel, today)
  expect register.notices == [notice] and notice.state == :waiting
  expect notice.warning?.text
    == drafts[0].text.replace("DRAFT NAVIGATIONAL WARNING", "NAVIGATIONAL WARNING 1/2027")
  expect notice.paper.text
    == drafts[1].text.replace("Draft Notice to Mariners", "Notice to Mariners 1/2027")
  expect register.amendments().map(it => (it.chart.number, it.depth))
    == [(701, 7), (712, 7.4), (713, 7.3152), (724, 7.4)]
}

test "there's nothing to issue twice, on land, off the charts or for the next edition" {
  var register = Register()
  first = register.issue(in_the_channel, today)
  for report in [
    in_the_channel,
    Report { ..in_the_channel, position: Position { north: 9, west: 18.56 }, reading: 1 },
    Report { ..in_the_channel, position: Position { north: 30, west: 10 } },
    Report { ..in_the_channel, position: Position { north: 1, west: 10 }, reading: 500 },
  ] {
    expect register.issue(report, today) fails Refusal.nothing_to_issue
  }

  expect register.notices == [first]
}

test "Notices and warnings are numbered apart in each year, even if the clock is set back" {
  var register = Register()
  _ = register.issue(harmless, today)
  _ = register.issue(in_the_channel, Date { year: 2028, month: 1, day: 1 })
  _ = register.issue(Report { ..in_the_channel, reading: 9 }, today)
  expect notice_numbers(register.notices).map(it => it.text()) == ["1/2027", "1/2028", "2/2027"]
  expect warning_numbers(register.notices).map(it => it.text()) == ["1/2028", "1/2027"]
}

test "a bulletin holds the waiting Notices whole, and each only once" {
  var register = Register()
  expect register.publish(today) fails Refusal.nothing_to_publish
  first = register.issue(Report { ..harmless, position: Position { north: 1, west: 10 } }, today)
  second = register.issue(harmless, today)
  expect register.publish(today).text == """
    Weekly Notices 1/2027
    8 January 2027

    Chart 701: 1/2027, 2/2027
    Chart 712: 2/2027
    Chart 713: 2/2027
    Chart 724: 2/2027

    {first.paper.text}

    {second.paper.text}
    """
  expect register.publish(today) fails Refusal.nothing_to_publish

  _ = register.issue(in_the_channel, today)
  expect register.publish(Date { year: 2028, month: 1, day: 1 }).text
    .starts_with("Weekly Notices 1/2028\n1 January 2028\n\nChart 701: 3/2027\n")
}

test "waiting Notices are withdrawn from the newest back, and leave the charts as they were" {
  var register = Register()
  first = register.issue(harmless, today)
  before = register.amendments()
  second = register.issue(in_the_channel, today)
  expect register.withdraw(first.paper) fails Refusal.not_the_newest
  register.withdraw(second.paper)
  expect register.amendments() == before
  expect register.withdraw(second.paper) fails Refusal.not_the_newest
  register.withdraw(first.paper)
  expect register.amendments() == []
  expect register.publish(today) fails Refusal.nothing_to_publish

  third = register.issue(harmless, today)
  _ = register.publish(today)
  expect register.withdraw(third.paper) fails Refusal.not_the_newest
}

test "each figure has its report's feature, even in a register that was saved without that" {
  feature = each(Feature.all)
  var register = Register()
  _ = register.issue(Report { ..in_the_channel, feature, reporter: "Wreck Survey Ltd" }, today)
  expect register.amendments().size == 4 and register.amendments().all(it => it.feature == feature)

  older = json.encode(register).replace("\"feature\":\"{feature.name}\",", "")
  reopened = json.decode<Register>(older)
  expect reopened.notices[0].feature is none and reopened.amendments() == register.amendments()
}

test "a saved Notice keeps what it replaced, though that was a wreck and somewhere else" {
  var register = Register()
  wreck = Report { ..in_the_channel, feature: :wreck }
  first = register.issue(wreck, today)
  second = register.issue(Report { ..wreck, reading: 9 }, today)
  moved = Notice { ..second, position: Position { north: 7.72, west: 17.2 }, feature: :shoal }

  reopened = json.decode<Register>(json.encode(Register { notices: [first, moved], bulletins: [] }))
  expect amendments.struck_on(:channel, reopened.amendments()).has(:figure(first.paper.number, 7.4))
}
