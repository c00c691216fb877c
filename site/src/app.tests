import random
import test_tabs { css, open_tab, wait }
import ./interview/samples { Sample }
import ./steps { answer_reading, open_blank_report }

with test_tabs

test "the page opens on a sample, at the largest scale that covers it" {
  tab = open_tab("/")
  expect tab.texts(css(".sample[aria-pressed=true]")) == ["Rock on the ferry route"]
  expect tab.attribute(css(".chart"), "aria-label") == "Chart 724, Selkie Channel"
  answer_reading(tab, "9")
  expect tab.count(css(".sample[aria-pressed=true]")) == 0
}

test "a new report has no answers" {
  tab = open_blank_report()
  expect tab.texts(css(".answer")) == List.filled(6, Text("Not answered"))
}

test "answers that were typed can be brought back, even after trying several samples" {
  tab = open_blank_report()
  expect not tab.is_visible("Undo")
  answer_reading(tab, "4.25")
  tab.click("Wreck on Cod Bank")
  tab.click("An old logbook")
  tab.click("Undo")
  expect tab.texts(css("#ask-reading .answer")) == ["Shoal, 4.25 m"]
  expect tab.texts(css("#ask-tide .answer")) == ["Not answered"]
}

test "the chart fills its frame, and nothing spills sideways, on a phone or a wide screen" {
  tab = open_tab("/")
  for width in [320, 390, 800, 1280] {
    tab.resize(width, 800)
    expect not tab.overflows_horizontally(css("html"))
    expect not tab.overflows_horizontally(css(".interview"))
    expect tab.bounding_box(css(".chart")).width > tab.bounding_box(css(".chart-table")).width - 4.0
  }
}

test "Undo doesn't lose what was typed since, as it can be undone in turn" {
  tab = open_blank_report()
  answer_reading(tab, "4.25")
  tab.click("New report")
  answer_reading(tab, "6")
  tab.click("Undo")
  expect tab.texts(css("#ask-reading .answer")) == ["Shoal, 4.25 m"]
  tab.click("Undo")
  expect tab.texts(css("#ask-reading .answer")) == ["Shoal, 6.00 m"]
}

test "a typed report can be had back after a long look at a sample" {
  tab = open_blank_report()
  answer_reading(tab, "4.25")
  tab.click("An old logbook")
  wait(1m)
  expect not tab.is_visible("Undo")
  tab.back()
  expect tab.texts(css("#ask-reading .answer")) == ["Shoal, 4.25 m"]
}

test "so can each of several, by someone who has only a keyboard" {
  tab = open_tab("/")
  for latitude in ["1", "2"] {
    tab.focus("Latitude")
    tab.press("end")
    tab.press("backspace")
    tab.press(latitude)
    tab.press_in("Rock on the ferry route", "enter")
  }

  for latitude in ["08.02", "08.01"] {
    tab.back()
    expect tab.value("Latitude") == latitude
  }
}

type Move = type_reading | try_sample | start_again | reload

test "Back returns to every report that was typed and then replaced" {
  set_time_limit(120s)
  var dice = random.new(each(0..4))
  tab = open_tab("/")
  var replaced = List<List<Text>>(), is_typed = false
  for i in 0..20 {
    move = Move.all[dice.below(Move.all.size)]
    if is_typed and move is :try_sample | :start_again {
      replaced.push(tab.texts(css(".answer")))
      is_typed = false
    }

    match move {
      :type_reading => {
        answer_reading(tab, "4.{i}")
        is_typed = true
      }
      :try_sample => tab.click(Sample.all[dice.below(Sample.all.size)].title)
      :start_again => tab.click("New report")
      :reload => {
        wait(1s)
        tab.reload()
      }
    }
  }

  expect replaced.size >= 2
  for answers in replaced.reversed() {
    tab.back()
    wait(1s)
    expect tab.texts(css(".answer")) == answers
  }

  tab.close()
}

test "the page survives someone who clicks and types at random" {
  set_time_limit(120s)
  open_tab("/").run_random_steps(60)
}
