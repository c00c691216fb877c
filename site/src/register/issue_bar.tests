// What the page decides and drafts once a Notice has been issued.
import test_tabs { css, open_tab }
import ../steps { actions, answer_reading, copied, issue_the_rock, on_8_january }

with Clock = on_8_january()
with test_tabs

test "the file note, the slider and the policy follow the issued figures" {
  tab = issue_the_rock()
  expect copied(tab, "Note for the next edition").contains("Selkie Channel\nKeep 6.4 m, and file")
  expect tab.texts(css(".rules small")) == ["This decided 701, 712, 713 and 724."]
  expect tab.texts(css(".rung .action-badge")) == actions(tab)
  expect tab.texts(css(".limits")) == [
    "Correction up to 8.59 m.",
    "Urgent warning up to 8.99 m.",
    "Urgent warning up to 8.08 m.",
    "Urgent warning up to 8.99 m.",
  ]
}

test "there's nothing to issue on land, whatever the reading" {
  tab = open_tab("/")
  tab.type("Latitude", "09.00")
  expect tab.is_disabled("Issue")
  answer_reading(tab, "1")
  expect tab.is_disabled("Issue")
}
