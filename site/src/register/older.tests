// A register that was saved before each Notice recorded its feature still opens.
import test_tabs { css }
import ../steps {
  answer_feature, answer_reading, entries, expect_wreck_covered, headline, on_8_january,
  open_the_wreck, rules,
}

with Clock = on_8_january()
with test_tabs

// It holds a wreck of 4.9 m at the wreck's position, and then the rock.
const older_register = `{"notices":[{"paper":{"number":{"serial":1,"year":2027},"day":"2027-03-01",`
  + `"text":"Notice to Mariners 1/2027\nWreck 0.9 miles south-east of Gull Head\n`
  + `Position: 60°09.92′N 021°13.13′W\nSource: Petrel, single-beam survey, 14 September 2026\n\n`
  + `Chart 701, Merrow Sea\nInsert depth 4 m marked “Wk”.\n\n`
  + `Chart 712, Approaches to Port Ansey\nInsert depth 4.9 m marked “Wk”.\n\n`
  + `Chart 724, Selkie Channel\nInsert depth 4.9 m marked “Wk”."},`
  + `"warning":{"number":{"serial":1,"year":2027},"day":"2027-03-01",`
  + `"text":"NAVIGATIONAL WARNING 1/2027\nMERROW SEA. 0.9 MILES SOUTH-EAST OF GULL HEAD.\n`
  + `CHARTS 712, 724.\n`
  + `1. WRECK, LEAST DEPTH 4.9 METRES, FOUND IN 60-09.92N 021-13.13W AT 141040 UTC SEP 2026.\n`
  + `2. LESS WATER THAN CHARTED. MARINERS KEEP CLEAR."},"position":{"north":9.92,"west":13.13},`
  + `"entries":[{"chart":"sea","depth":4.000000},{"chart":"approaches","depth":4.900000},`
  + `{"chart":"channel","depth":4.900000}],"state":"waiting"},{"paper":{"number":{"serial":2,`
  + `"year":2027},"day":"2027-03-01","text":"Notice to Mariners 2/2027\n`
  + `Rock 1.1 miles south of The Calf\nPosition: 60°08.00′N 021°18.56′W\n`
  + `Source: Survey launch Petrel, single-beam survey, 14 September 2026\n\n`
  + `Chart 701, Merrow Sea\nInsert depth 6 m marked “R”.\n\nChart 712, Approaches to Port Ansey\n`
  + `Insert depth 6.4 m marked “R”, replacing 9.9 m close by.\n\nChart 724, Selkie Channel\n`
  + `Insert depth 6.4 m marked “R”."},"warning":{"number":{"serial":2,"year":2027},`
  + `"day":"2027-03-01","text":"NAVIGATIONAL WARNING 2/2027\n`
  + `MERROW SEA. 1.1 MILES SOUTH OF THE CALF.\nCHARTS 712, 724.\n`
  + `1. ROCK, LEAST DEPTH 6.4 METRES, FOUND IN 60-08.00N 021-18.56W AT 141040 UTC SEP 2026.\n`
  + `2. LESS WATER THAN CHARTED. MARINERS KEEP CLEAR."},"position":{"north":8.00,"west":18.56},`
  + `"entries":[{"chart":"sea","depth":6.000000},{"chart":"approaches","depth":6.400000,`
  + `"replaces":{"sounding":{"position":{"north":8.04,"west":18.40},"depth":9.900000}}},`
  + `{"chart":"channel","depth":6.400000}],"state":"waiting"}],"bulletins":[]}`

test "an older register opens, and its wreck is on the chart but its rock is no wreck" {
  tab = open_the_wreck()
  tab.store(:local, "register", older_register)
  expect_wreck_covered(tab, "1/2027")
  expect tab.count(css(".caution")) == 0 and tab.count(css(".record")) == 4

  tab.click("Rock on the ferry route")
  expect headline(tab) == "No. Notice 2/2027 already covers it."
  answer_feature(tab, "Wreck")
  expect rules(tab) == "Rule 2. Rule 2. Rule 2. Rule 1."
  expect entries(tab) == ["Insert depth 6.4 m marked “Wk”."]
  tab.click("Issue")
  expect tab.is_visible("Issued Notice 3/2027.") and tab.is_disabled("Issue")

  // It's been saved again by now.
  expect_wreck_covered(open_the_wreck(), "1/2027")
}

test "a shoal doesn't replace the wreck in an older register" {
  tab = open_the_wreck()
  tab.store(:local, "register", older_register)
  answer_reading(tab, "7.4")
  expect entries(tab).last()
    == "Insert depth 4.8 m marked “Wk”, replacing 4.9 m from Notice 1/2027."
  answer_feature(tab, "Shoal")
  expect entries(tab).last() == "Insert depth 4.8 m."
}
