import test_tabs { css, open_tab }

with test_tabs

test "each chart has its own names and grid" {
  tab = open_tab("/")
  expect tab.texts(css(".chart .name")) == ["Port Ansey", "Great Tern", "Cod Bank", "West Bank"]
  tab.click("Chart 735")
  expect tab.texts(css(".chart .name")) == ["Port Ansey", "Inner Roads", "Kirk Point"]
  expect tab.texts(css(".degrees")) == ["60°10′N", "60°11′N", "21°08′W", "21°10′W", "21°12′W"]
}
