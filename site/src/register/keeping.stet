// Keeps the register in this browser. It's not a storage.slot, since a change that can't be saved
// mustn't show, and text that can't be read mustn't be touched.
import json
import storage
import time
import ../rules/report { Report }
import ../words/notices
import ./papers { Notice, Paper }
import ./register { Refusal, Register }

const key = "register"

var saved = Storage.get(:local, key)
live other_tabs = storage.watch(key, on.outside_change: read_again())
live found = if @saved is some(text) { json.try_decode<Register>(text) } else { some(Register()) }

pub live is_unreadable = @found is none
pub live current = @found else Register()
pub live issued = @current.amendments()

fn read_again() { @saved = Storage.get(:local, key) }

// This starts from what's saved, since another tab's change may not have been heard of yet.
fn change<R: Owned>(make: fn(edit Register) -> R fails Refusal) -> R fails Refusal {
  read_again()
  var changed = copy @found else fail Refusal.unreadable
  made = make(edit changed)
  text = json.encode(changed)
  if not Storage.set_if_unchanged(:local, key, @saved, text) { fail Refusal.not_saved }
  @saved = text
  made
}

// Only the drafts that were on the page are issued.
pub fn issue(report: Report) -> Notice {
  shown = notices.draft(report, @issued)
  change((edit latest) => {
    if notices.draft(report, latest.amendments()) != shown { fail Refusal.drafts_changed }
    latest.issue(report, time.date(Clock.now()))
  })
}

pub fn publish() -> Paper {
  change((edit latest) => latest.publish(time.date(Clock.now())))
}

pub fn withdraw(paper: Paper) { change((edit latest) => latest.withdraw(paper)) }

pub fn empty() {
  if not Storage.set(:local, key, none) { fail Refusal.not_saved }
  @saved = none
}
