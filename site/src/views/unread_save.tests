import json
import random
import test_tabs { BrowserTab, css, open_blank_tab, open_tab, wait }
import ../helpers {
  call_him, choose_week, dog, drag, load, open_kitchen, position, save_game, save_text, saved_text,
  text_set_aside,
}
import ../story/helpers as weeks { idle_nights, perfect_nights }

with test_tabs

const unread_notice = "Your saved game couldn't be read, so this is a new one."

fn expect_the_notice_in_view(tab: BrowserTab) {
  for (width, height) in [(390, 844), (1400, 1000)] {
    tab.resize(width, height)
    box = tab.bounding_box(css("[role=alert] p", text: unread_notice))
    expect box.x >= 0.0 and box.x + box.width <= F64(width)
    expect box.y >= 0.0 and box.y + box.height <= F64(height)
  }
}

test "a save that was cut short is reported until the game is changed, and is still kept" {
  tab = open_kitchen()
  drag(tab, call_him, 440, 250)
  tab.click("Let morning come")
  cut = (saved_text(tab) else panic("nothing was saved")).first_bytes(40)
  save_text(tab, cut, is_heard: false)
  for _ in 0..2 {
    tab.reload()
    expect tab.is_visible("Monday, 3 a.m.") and tab.is_visible(unread_notice)
    expect_the_notice_in_view(tab)
  }

  drag(tab, dog, 120, 560)
  expect position(tab, dog) == (120, 560) and not tab.is_visible(unread_notice)
  tab.reload()
  expect position(tab, dog) == (120, 560) and not tab.is_visible(unread_notice)
  expect text_set_aside(tab) == cut
}

// A save cut off at drawn lengths, and others that are whole but aren't this build's.
fn unreadable_saves() -> List<Text> {
  whole = json.encode(Progress { nights: perfect_nights(), scrapbook: ["a"] })
  var dice = random.new(1)
  var saves: List<Text> = ["", "null", "[]", `{"nights":7}`, `{"showing":"week_5"}`, whole + "}"]
  for _ in 0..6 { saves.push(whole.first_bytes(dice.below(whole.size))) }
  saves
}

type Meeting = on_loading | from_another_tab | on_waking

test "however a tab meets a save that it can't read, it says so before anything replaces it" {
  set_time_limit(120s)
  (meeting, played) = (each(Meeting.all), each(0, 1))
  (night, notice) = if played == 0 or meeting == :on_loading {
    ("Monday, 3 a.m.", unread_notice)
  } else {
    ("Tuesday, 3 a.m.", "Your saved game couldn't be read, so this is the one that was open here.")
  }

  tab = open_tab("/")
  for text in unreadable_saves() {
    load(tab, idle_nights(played))
    expect not tab.is_visible(notice)
    save_text(tab, text, is_heard: meeting == :from_another_tab)
    if meeting == :on_loading { tab.reload() }
    if meeting == :on_waking { tab.press_in("the dog's photo", "down") }
    expect tab.is_visible(notice) and tab.is_visible(night)
    expect saved_text(tab) == text
  }

  tab.click("Dismiss")
  tab.reload()
  expect tab.is_visible(night) and not tab.is_visible("Dismiss")
}

fn open_an_unreadable_save() -> BrowserTab {
  tab = open_blank_tab()
  save_text(tab, "nonsense")
  tab.visit("/")
  tab
}

test "the notice of an unread save stays in view, through all that doesn't change the game" {
  tab = open_an_unreadable_save()
  tab.focus("Grandpa's photo")
  tab.press("escape")
  expect not tab.has_text(css(".advice"), "can read it")
  tab.click("See what Mom sees")
  choose_week(tab, 1)
  wait(1h)
  tab.resize(390, 844)
  tab.scroll_by(css(".door"), 0.0, 400.0)
  expect tab.bounding_box(css("html")).y < -300.0
  expect_the_notice_in_view(tab)
}

test "a change or Dismiss ends the notice of an unread save in every tab, and keeps its text" {
  (step, is_full) = (each("Dismiss", "Let morning come", "down", "week"), each(false, true))
  (tab, other) = (open_an_unreadable_save(), open_tab("/"))
  expect tab.is_visible(unread_notice) and other.is_visible(unread_notice)
  tab.set_storage_full(is_full)
  match step {
    "down" => tab.press_in("the dog's photo", step)
    "week" => choose_week(tab, 2)
    else => tab.click(step)
  }

  expect not tab.is_visible(unread_notice)

  // If nothing could be saved, the old text is still the save.
  tab.reload()
  expect tab.is_visible(unread_notice) == is_full and other.is_visible(unread_notice) == is_full
  old_text = if is_full { saved_text(tab) } else { text_set_aside(tab) }
  expect old_text == "nonsense"
}

test "Dismiss doesn't hide a later unread save, or replace a game that another tab has saved" {
  tab = open_an_unreadable_save()
  tab.click("Dismiss")
  expect tab.is_focused(css("h2", text: "Monday, 3 a.m."))
  save_text(tab, "more nonsense")
  save_game(tab, Progress { nights: idle_nights(2) }, is_heard: false)
  tab.click("Dismiss")
  tab.reload()
  expect tab.is_visible("Wednesday, 3 a.m.")
}

test "a notice that was closed while storage was full doesn't hide a later unread save" {
  tab = open_an_unreadable_save()
  tab.set_storage_full(true)
  tab.click("Dismiss")
  expect not tab.is_visible(unread_notice)
  tab.set_storage_full(false)
  if each(false, true) { save_game(tab, Progress {}) } else { tab.click("Let morning come") }
  save_text(tab, "more nonsense")
  expect tab.is_visible("Dismiss")
}

test "nothing is said of an unread save if there's none, or if it opens" {
  (save, night) = each(
    (none, "Monday"),
    (some(`{"nights":[[]],"tonight":[],"is_morning":false,"scrapbook":[]}`), "Tuesday"),
    (some(`{"tonight":[{"magnet":4,"to":{"x":300,"y":500}}]}`), "Monday"),
  )
  tab = open_blank_tab()
  save_text(tab, save)
  tab.visit("/")
  expect tab.is_visible("{night}, 3 a.m.") and not tab.is_visible(unread_notice)
}
