import test_tabs { BrowserTab, css, open_tab }
import ../steps { answer_reading, copied, issue_the_rock, on_8_january }

with Clock = on_8_january()
with test_tabs

fn listed(tab: BrowserTab) -> List<Text> {
  (titles, states) = (tab.texts(css(".record h3")), tab.texts(css(".record .badge")))
  List.filled_by(titles.size, i => "{titles[i]}: {states[i]}")
}

test "the register lists a Notice and its warning, whose texts are the drafts with a number" {
  tab = open_tab("/")
  expect listed(tab) == [] and tab.has_text(css(".register"), "The register is empty.")
  (notice, warning) = (copied(tab, "Notice to Mariners"), copied(tab, "Radio warning"))
  tab.click("Issue")
  expect listed(tab) == ["Notice 1/2027: Waiting", "Warning 1/2027: In force"]
  expect listed(open_tab("/")) == listed(tab)
  expect tab.texts(css(".record .day")) == ["8 January 2027", "8 January 2027"]

  tab.click("New report")
  expect copied(tab, "Notice 1/2027")
    == notice.replace("Draft Notice to Mariners", "Notice to Mariners 1/2027")
  issued = warning.replace("DRAFT NAVIGATIONAL WARNING", "NAVIGATIONAL WARNING 1/2027")
  expect copied(tab, "Warning 1/2027") == issued
  tab.click("Download Warning 1/2027")
  expect tab.downloads().map(file => (file.name, file.text()))
    == [("warning-1-2027.txt", "{issued}\n")]
}

test "a long register is in pages" {
  set_time_limit(120s)
  tab = open_tab("/")
  for tenths in reverse 0..7 {
    answer_reading(tab, "8.{tenths}")
    tab.click("Issue")
  }

  expect listed(tab).size == 12 and listed(tab)[0] == "Notice 7/2027: Waiting"
  tab.click(css(".register nav button", text: "2"))
  expect listed(tab) == ["Notice 1/2027: Waiting", "Warning 1/2027: In force"]
}
