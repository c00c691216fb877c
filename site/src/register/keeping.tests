import test_tabs { BrowserTab, css, open_tab }
import ../steps { confirm, headline, issue_the_rock, on_8_january }

with Clock = on_8_january()
with test_tabs

fn saved_text(tab: BrowserTab) -> Text { tab.stored(:local, key) else panic("it was saved") }

test "a Notice that can't be saved isn't issued, and uses no number" {
  tab = open_tab("/")
  tab.set_storage_full(true)
  tab.click("Issue")
  expect tab.is_visible(Refusal.not_saved.advice) and tab.stored(:local, key) is none
  expect headline(tab) == "Yes. Warn ships by radio now." and tab.count(css(".record")) == 0
  tab.set_storage_full(false)
  tab.click("Issue")
  expect tab.is_visible("Issued Notice 1/2027, with warning 1/2027.")
  expect not tab.is_visible(Refusal.not_saved.advice)
}

// A tab that hasn't heard that another has just issued the rock.
fn open_stale_tab() -> BrowserTab {
  tab = open_tab("/", browser: "stale")
  tab.store(:local, key, saved_text(issue_the_rock()), is_heard: false)
  tab
}

test "two tabs that issue the same rock at once broadcast it once" {
  tab = open_stale_tab()
  before = saved_text(tab)
  tab.click("Issue")
  expect tab.is_visible(Refusal.drafts_changed.advice) and saved_text(tab) == before
  expect tab.is_disabled("Issue")
  tab.click("A rock that dries")
  expect not tab.is_visible(Refusal.drafts_changed.advice)
}

test "two tabs that issue different reports at once get a number each" {
  tab = open_stale_tab()
  tab.click("A rock that dries")
  tab.click("Issue")
  expect tab.is_visible("Issued Notice 2/2027, with warning 2/2027.")
}

test "a link carries none of the register" {
  tab = issue_the_rock()
  tab.click("Copy link")
  expect headline(open_tab(tab.address(), browser: "other")) == "Yes. Warn ships by radio now."
}

const unread = "The register couldn't be read, so this goes by the printed charts."

test "a register that's cut short is left alone, and the verdict goes by the printed charts" {
  tab = issue_the_rock()
  damaged = Text(saved_text(tab).first_bytes(200))
  tab.store(:local, key, damaged, is_heard: false)
  tab.reload()
  expect tab.texts(css(".verdict p"))
    == ["Urgent warning for 712 and 724. Correction for 701. Next edition for 713.", unread]
  expect tab.is_disabled("Issue") and saved_text(tab) == damaged

  tab.click("Empty the register")
  confirm(tab)
  tab.click("Issue")
  expect headline(tab) == "No. Notice 1/2027 already covers it." and not tab.is_visible(unread)
}

test "nor is one read that has lost a part, skips a number or names a missing bulletin" {
  tab = issue_the_rock()
  whole = saved_text(tab)
  for damaged in [
    Text(""),
    `{}`,
    "null",
    whole.replace(`"serial":1`, `"serial":2`),
    whole.replace(`"waiting"`, `{"published":{"serial":1,"year":2027}}`),
  ] {
    tab.store(:local, key, damaged)
    expect tab.is_visible(unread)
    tab.store(:local, key, whole)
    expect not tab.is_visible(unread)
  }
}

test "damage that a tab hasn't heard of isn't written over" {
  tab = open_tab("/")
  tab.store(:local, key, "damaged", is_heard: false)
  tab.click("Issue")
  expect tab.is_visible(unread) and saved_text(tab) == "damaged"
  expect tab.is_visible(Refusal.unreadable.advice)
  tab.click("Empty the register")
  confirm(tab)
  expect not tab.is_visible(Refusal.unreadable.advice)
}
