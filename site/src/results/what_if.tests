import test_tabs { css, open_tab, wait }
import ../steps { open_blank_report, report_in_the_channel }

with test_tabs

test "each bar says and shows where its decision changes" {
  tab = open_blank_report()
  report_in_the_channel(tab)
  expect tab.texts(css(".limits")) == [
    "Correction up to 18.35 m.",
    "Urgent warning up to 10.34 m. Correction up to 21.35 m.",
    "Urgent warning up to 10.34 m. Correction up to 19.63 m.",
    "Urgent warning up to 10.34 m. Correction up to 20.15 m.",
  ]

  // The bars end at 25 m, so 10.35 m is 41.4% along and the reading of 9.8 m is 39.2%.
  expect tab.texts(css(".ends span")) == ["0 m, shallower", "deeper, 25.00 m"]
  expect tab.count(css(`.band[data-action=correction][style*="41.4"]`)) == 3
  expect tab.count(css(`.needle[style*="39.2"]`)) == 4
}

test "a trial reading moves the bars and the sum, but not the report" {
  tab = open_blank_report()
  report_in_the_channel(tab)
  tab.type("Try another reading", "2015")
  expect tab.texts(css(".trial h3")) == ["If the reading were 20.15 m"]
  expect tab.texts(css(".rung .action-badge"))
    == ["Next edition", "Correction", "Next edition", "Correction"]
  expect tab.texts(css(".working .total dd")) == ["17.80 m", "9.80 m"]
  expect tab.texts(css("#ask-reading .answer")) == ["Rock, 9.80 m"]
  expect tab.is_visible("Yes. Warn ships by radio now.")

  tab.click("Back to 9.80 m")
  expect tab.texts(css(".trial h3")) == ["The reading was 9.80 m"]
  expect tab.value("Try another reading") == "980"
}

test "a trial lasts until the report changes" {
  tab = open_tab("/")
  tab.type("Try another reading", "1500")
  wait(2m)
  expect tab.texts(css(".trial h3")) == ["If the reading were 15.00 m"]
  tab.click("A bump, deep down")
  expect tab.texts(css(".trial h3")) == ["The reading was 31.50 m"]
  expect tab.value("Try another reading") == "3150"
}

test "the most extreme answers are still drawn" {
  for reading in ["0", "9999.99"] {
    for tide in ["-5", "20"] {
      tab = open_tab(
        "/?north=0&west=40&day=2026-01-01&time=00:00&reading={reading}&unit=fathoms&feature=shoal&tide={tide}&method=unconfirmed&ships=tankers"
      )
      expect tab.texts(css(".trial h3 b"))[0].starts_with(reading)
      expect tab.count(css(".profile, .extract, .rung")) == 3
      expect tab.count(css(".slip")) == if reading == "0" { 2 } else { 1 }
      tab.close()
    }
  }
}
