import clock { FakeClock }
import test_tabs { BrowserTab, css, open_blank_tab, open_tab, wait }
import time { Date }
import ../steps { answer_reading, confirm, copied, headline, issue_the_rock, on_8_january }

with Clock = on_8_january()
with test_tabs

fn listed(tab: BrowserTab) -> List<Text> {
  (titles, states) = (tab.texts(css(".record h3")), tab.texts(css(".record .badge")))
  List.filled_by(titles.size, i => "{titles[i]}: {states[i]}")
}

test "the register lists a Notice and its warning, whose texts are the drafts with a number" {
  tab = open_tab("/")
  expect listed(tab) == [] and tab.has_text(css(".register"), "The register is empty.")
  (notice, warning) = (copied(tab, "Notice to Mariners"), copied(tab, "Radio warning"))
  tab.click("Issue")
  expect listed(tab) == ["Notice 1/2027: Waiting", "Warning 1/2027: In force"]
  expect listed(open_tab("/")) == listed(tab)
  expect tab.texts(css(".record .day")) == ["8 January 2027", "8 January 2027"]

  tab.click("New report")
  expect copied(tab, "Notice 1/2027")
    == notice.replace("Draft Notice to Mariners", "Notice to Mariners 1/2027")
  issued = warning.replace("DRAFT NAVIGATIONAL WARNING", "NAVIGATIONAL WARNING 1/2027")
  expect copied(tab, "Warning 1/2027") == issued
  tab.click("Download Warning 1/2027")
  expect tab.downloads().map(file => (file.name, file.text()))
    == [("warning-1-2027.txt", "{issued}\n")]
}

test "a long register is in pages" {
  set_time_limit(120s)
  tab = open_tab("/")
  for tenths in reverse 0..7 {
    answer_reading(tab, "8.{tenths}")
    tab.click("Issue")
  }

  expect listed(tab).size == 12 and listed(tab)[0] == "Notice 7/2027: Waiting"
  tab.click(css(".register nav button", text: "2"))
  expect listed(tab) == ["Notice 1/2027: Waiting", "Warning 1/2027: In force"]
}

test "a withdrawn Notice keeps its number, cancels its warning and is in no bulletin" {
  tab = issue_the_rock()
  answer_reading(tab, "8.99")
  before = tab.texts(css(".decision, .slip"))
  tab.click("Issue")
  expect not tab.is_visible("Withdraw Notice 1/2027")
  tab.click("Withdraw Notice 2/2027")
  confirm(tab)
  expect listed(tab) == [
    "Notice 2/2027: Withdrawn",
    "Warning 2/2027: Cancelled",
    "Notice 1/2027: Waiting",
    "Warning 1/2027: In force",
  ]
  expect tab.texts(css(".cancellation p")) == ["CANCEL NAVIGATIONAL WARNING 2/2027."]
  expect copied(tab, "Cancellation of Warning 2/2027") == "CANCEL NAVIGATIONAL WARNING 2/2027."
  expect tab.texts(css(".decision, .slip")) == before and tab.is_visible("Withdraw Notice 1/2027")

  tab.click("Issue")
  expect listed(tab)[..2] == ["Notice 3/2027: Waiting", "Warning 3/2027: In force"]
  tab.click("Publish the week")
  expect copied(tab, "Weekly Notices 1/2027").lines().filter(it => it.starts_with("Notice"))
    == ["Notice to Mariners 1/2027", "Notice to Mariners 3/2027"]
  expect not tab.is_visible("Withdraw Notice 1/2027")
    and not tab.is_visible("Withdraw Notice 3/2027")
}

test "publishing lists each chart's Notices, and cancels their warnings" {
  tab = open_tab("/")
  expect tab.is_disabled("Publish the week")
  for sample in ["Silt in the harbour", "Rock on the ferry route"] {
    tab.click(sample)
    tab.click("Issue")
  }

  tab.click("Publish the week")
  expect tab.is_disabled("Publish the week")
  expect copied(tab, "Weekly Notices 1/2027").lines().filter(it => not it.is_empty())[..7] == [
    "Weekly Notices 1/2027", "8 January 2027", "Chart 701: 1/2027, 2/2027", "Chart 712: 2/2027",
    "Chart 724: 2/2027", "Chart 735: 1/2027", "Notice to Mariners 1/2027",
  ]
  expect tab.texts(css(".cancellation p")) == ["CANCEL NAVIGATIONAL WARNING 1/2027."]

  tab.click("A rock that dries")
  tab.click("Issue")
  expect listed(tab) == [
    "Notice 3/2027: Waiting",
    "Warning 2/2027: In force",
    "Weekly Notices 1/2027: Published",
    "Notice 2/2027: Published in Weekly Notices 1/2027",
    "Warning 1/2027: Cancelled",
    "Notice 1/2027: Published in Weekly Notices 1/2027",
  ]
}

fn just_before_2028() -> FakeClock {
  FakeClock { ms: (Date { year: 2028, month: 1, day: 1 }.start_of_day() - 20s).ms() }
}

test "the numbers start again with the year in UTC" with Clock = just_before_2028() {
  tab = open_blank_tab()
  tab.set_time_zone("America/New_York")
  tab.visit("/")
  tab.click("Issue")
  tab.click("Publish the week")
  tab.click("A rock that dries")
  wait(20s)
  tab.click("Issue")
  expect listed(tab)[..3]
    == ["Notice 1/2028: Waiting", "Warning 1/2028: In force", "Weekly Notices 1/2027: Published"]
  expect tab.texts(css(".record .day"))[1..3] == ["1 January 2028", "31 December 2027"]
}

test "nothing is withdrawn or emptied without a yes, and emptying reaches every tab" {
  (tab, other) = (issue_the_rock(), open_tab("/"))
  for button in ["Withdraw Notice 1/2027", "Empty the register"] {
    tab.click(button)
    tab.press("escape")
    expect listed(tab) == ["Notice 1/2027: Waiting", "Warning 1/2027: In force"]
  }

  tab.click("Empty the register")
  confirm(tab)
  for shown in [tab, other] {
    expect listed(shown) == [] and headline(shown) == "Yes. Warn ships by radio now."
  }
}

type Meanwhile = publish | issue | start_again

test "a Notice isn't withdrawn if another tab has moved on while the question was open" {
  (tab, other) = (issue_the_rock(), open_tab("/"))
  tab.click("Withdraw Notice 1/2027")
  other.click("A rock that dries")
  match each(Meanwhile.all) {
    :publish => other.click("Publish the week")
    :issue => other.click("Issue")
    :start_again => {
      other.click("Empty the register")
      confirm(other)
      other.click("Issue")
    }
  }

  before = listed(other)
  confirm(tab)
  expect listed(tab) == before and tab.is_visible(Refusal.not_the_newest.advice)
}

test "nothing is published or withdrawn if that can't be saved" {
  tab = issue_the_rock()
  tab.set_storage_full(true)
  if each(true, false) {
    tab.click("Publish the week")
  } else {
    tab.click("Withdraw Notice 1/2027")
    confirm(tab)
  }

  expect tab.is_visible(Refusal.not_saved.advice)
  expect listed(tab) == ["Notice 1/2027: Waiting", "Warning 1/2027: In force"]
}
