import test_tabs { css, open_tab }

with test_tabs

test "the policy marks the rule that decided each chart" {
  tab = open_tab("/")
  expect tab.texts(css(".rules .applied > b")) == ["2", "4", "5"]
  expect tab.texts(css(".rules small"))
    == ["This decided 713.", "This decided 701.", "This decided 712 and 724."]
  tab.click("New report")
  expect tab.count(css(".rules li")) == 9 and tab.count(css(".rules .applied")) == 0
}

test "the list of charts gives each one's scale, units and survey" {
  tab = open_tab("/")
  expect tab.count(css(".handbook tbody tr")) == 5
  expect tab.texts(css(".handbook tbody tr:nth-child(3) td"))
    == ["713", "The Tern Isles", "1:100,000", "Fathoms and feet", "1936"]
}
