import json
import random
import test_tabs { BrowserTab, css, open_blank_tab, open_tab, wait }
import ./rules/helpers as rules
import ./helpers {
  call_him, carry, choose_week, dog, drag, expect_the_forecast_to_come_true, load, magnet_of,
  open_kitchen, position, save_game, save_text, saved_text, sheets, text_set_aside, throw_out,
  wake_up,
}
import ./story/helpers as weeks { idle_nights, perfect_nights }
import ./story/twist { Twist }

with test_tabs

test "a reload keeps the night's slides, and the morning's comic" {
  tab = open_tab("/")
  tab.press_in("“Call him”", "down")
  tab.reload()
  expect position(tab, call_him) == (462, 124) and tab.is_visible("2 left")
  tab.click("Let morning come")
  tab.reload()
  expect tab.count(css("figure")) == 4 and tab.is_visible("Lights out")
}

test "last night can be redone, even while its morning is playing" {
  tab = open_tab("/")
  wake_up(tab)
  tab.click("Lights out")
  tab.press_in("the dog's photo", "down")
  tab.click("Let morning come")
  tab.click("Redo last night")
  expect tab.is_visible("Tuesday, 3 a.m.") and tab.texts(css(".score")) == ["1 of 7"]
  expect position(tab, dog) == (120, 506)
  tab.click("Undo")
  expect position(tab, dog) == (120, 486)
}

test "a save that was edited by hand can't break the rules, or stop the morning coming" {
  tab = open_tab("/")
  save_text(
    tab,
    each("nonsense", `{"is_morning":true}`, `{"tonight":[{"magnet":4,"to":{"x":300,"y":500}}]}`),
  )
  tab.reload()
  expect position(tab, call_him) == (462, 104) and tab.is_visible("3 left")
  tab.click("Let morning come")
  expect tab.is_visible("The Daily Door")
}

test "a saved slide onto a sheet counts once it has left, unless an earlier one broke another rule" {
  swap = [rules.slide(throw_out, 120, 486), rules.slide(dog, 226, 318)]
  tab = open_tab("/")
  load(tab, [], tonight: swap)
  tab.reload()
  expect position(tab, throw_out) == (120, 486) and position(tab, dog) == (226, 318)
  expect tab.is_visible("1 left")

  out_of_reach = rules.slide(call_him, 300, 500)
  load(tab, [], tonight: [out_of_reach] + swap)
  tab.reload()
  expect [call_him, throw_out, dog].map(magnet => position(tab, magnet))
    == [(462, 104), (226, 318), (120, 486)]
  expect tab.is_visible("3 left")
}

test "a game with moves in two weeks is saved in the very text that it always was" {
  tab = open_kitchen()
  drag(tab, call_him, 440, 250)
  choose_week(tab, 4)
  drag(tab, magnet_of(tab, "“Call him”"), 480, 44)
  expect saved_text(tab)
    == `{"nights":[],"tonight":[{"magnet":4,"to":{"x":440,"y":250}}],"is_morning":false,"scrapbook":[],"showing":"fresh_wax","later_weeks":[["fresh_wax",{"nights":[],"tonight":[{"magnet":1,"to":{"x":480,"y":44}}],"is_morning":false}]],"past_records":[]}`
}

const unread_notice = "Your saved game couldn't be read, so this is a new one."

fn expect_the_notice_in_view(tab: BrowserTab) {
  for (width, height) in [(390, 844), (1400, 1000)] {
    tab.resize(width, height)
    box = tab.bounding_box(css("[role=alert] p", text: unread_notice))
    expect box.x >= 0.0 and box.x + box.width <= F64(width)
    expect box.y >= 0.0 and box.y + box.height <= F64(height)
  }
}

test "a save that was cut short is reported until the game is changed, and is still kept" {
  tab = open_kitchen()
  drag(tab, call_him, 440, 250)
  tab.click("Let morning come")
  cut = (saved_text(tab) else panic("nothing was saved")).first_bytes(40)
  save_text(tab, cut, is_heard: false)
  for _ in 0..2 {
    tab.reload()
    expect tab.is_visible("Monday, 3 a.m.") and tab.is_visible(unread_notice)
    expect_the_notice_in_view(tab)
  }

  drag(tab, dog, 120, 560)
  expect position(tab, dog) == (120, 560) and not tab.is_visible(unread_notice)
  tab.reload()
  expect position(tab, dog) == (120, 560) and not tab.is_visible(unread_notice)
  expect text_set_aside(tab) == cut
}

// A save cut off at drawn lengths, and others that are whole but aren't this build's.
fn unreadable_saves() -> List<Text> {
  whole = json.encode(Progress { nights: perfect_nights(), scrapbook: ["a"] })
  var dice = random.new(1)
  var saves: List<Text> = ["", "null", "[]", `{"nights":7}`, `{"showing":"week_5"}`, whole + "}"]
  for _ in 0..6 { saves.push(whole.first_bytes(dice.below(whole.size))) }
  saves
}

type Meeting = on_loading | from_another_tab | on_waking

test "however a tab meets a save that it can't read, it says so before anything replaces it" {
  set_time_limit(120s)
  (meeting, played) = (each(Meeting.all), each(0, 1))
  (night, notice) = if played == 0 or meeting == :on_loading {
    ("Monday, 3 a.m.", unread_notice)
  } else {
    ("Tuesday, 3 a.m.", "Your saved game couldn't be read, so this is the one that was open here.")
  }

  tab = open_tab("/")
  for text in unreadable_saves() {
    load(tab, idle_nights(played))
    expect not tab.is_visible(notice)
    save_text(tab, text, is_heard: meeting == :from_another_tab)
    if meeting == :on_loading { tab.reload() }
    if meeting == :on_waking { tab.press_in("the dog's photo", "down") }
    expect tab.is_visible(notice) and tab.is_visible(night)
    expect saved_text(tab) == text
  }

  tab.click("Dismiss")
  tab.reload()
  expect tab.is_visible(night) and not tab.is_visible("Dismiss")
}

fn open_an_unreadable_save() -> BrowserTab {
  tab = open_blank_tab()
  save_text(tab, "nonsense")
  tab.visit("/")
  tab
}

test "the notice of an unread save stays in view, through all that doesn't change the game" {
  tab = open_an_unreadable_save()
  tab.focus("Grandpa's photo")
  tab.press("escape")
  expect not tab.has_text(css(".advice"), "can read it")
  tab.click("See what Mom sees")
  choose_week(tab, 1)
  wait(1h)
  tab.resize(390, 844)
  tab.scroll_by(css(".door"), 0.0, 400.0)
  expect tab.bounding_box(css("html")).y < -300.0
  expect_the_notice_in_view(tab)
}

test "a change or Dismiss ends the notice of an unread save in every tab, and keeps its text" {
  (step, is_full) = (each("Dismiss", "Let morning come", "down", "week"), each(false, true))
  (tab, other) = (open_an_unreadable_save(), open_tab("/"))
  expect tab.is_visible(unread_notice) and other.is_visible(unread_notice)
  tab.set_storage_full(is_full)
  match step {
    "down" => tab.press_in("the dog's photo", step)
    "week" => choose_week(tab, 2)
    else => tab.click(step)
  }

  expect not tab.is_visible(unread_notice)

  // If nothing could be saved, the old text is still the save.
  tab.reload()
  expect tab.is_visible(unread_notice) == is_full and other.is_visible(unread_notice) == is_full
  old_text = if is_full { saved_text(tab) } else { text_set_aside(tab) }
  expect old_text == "nonsense"
}

test "Dismiss doesn't hide a later unread save, or replace a game that another tab has saved" {
  tab = open_an_unreadable_save()
  tab.click("Dismiss")
  expect tab.is_focused(css("#tonight"))
  save_text(tab, "more nonsense")
  save_game(tab, Progress { nights: idle_nights(2) }, is_heard: false)
  tab.click("Dismiss")
  tab.reload()
  expect tab.is_visible("Wednesday, 3 a.m.")
}

test "nothing is said of an unread save if there's none, or if it opens" {
  (save, night) = each(
    (none, "Monday"),
    (some(`{"nights":[[]],"tonight":[],"is_morning":false,"scrapbook":[]}`), "Tuesday"),
    (some(`{"tonight":[{"magnet":4,"to":{"x":300,"y":500}}]}`), "Monday"),
  )
  tab = open_blank_tab()
  save_text(tab, save)
  tab.visit("/")
  expect tab.is_visible("{night}, 3 a.m.") and not tab.is_visible(unread_notice)
}

test "a drag is dropped if another tab moves on to the next night" {
  tab = open_kitchen()
  carry(tab, dog, 120, 560)
  save_text(tab, `{"nights":[[]]}`)
  tab.pointer_up()
  expect tab.is_visible("Tuesday, 3 a.m.") and position(tab, dog) == (120, 486)
}

test "two tabs play the same game" {
  (first, second) = (open_tab("/"), open_tab("/"))
  first.press_in("“Call him”", "down")
  second.press_in("the dog's photo", "down")
  expect first.is_visible("1 left") and second.is_visible("1 left")
  first.click("Let morning come")
  second.click("Lights out")
  expect first.is_visible("Tuesday, 3 a.m.")
}

test "a tab that was left at Sunday dinner can't wipe out the next week" {
  tab = open_tab("/")
  load(tab, idle_nights(7))
  save_game(tab, Progress { nights: perfect_nights()[..4] }, is_heard: false)
  tab.click("Haunt the week again")
  expect tab.is_visible("Friday, 3 a.m.")
}

// A night, a morning and Sunday dinner. Between them they have every control that saves.
fn each_screen() -> List<Progress> {
  played = perfect_nights()
  [
    Progress { nights: played[..1], tonight: played[1] },
    Progress { nights: played[..3], is_morning: true },
    Progress { nights: played },
  ]
}

// Each way to use the screen is a run of steps, where "down" and "backspace" are those keys on a
// note that has moved, "tap" is choosing that note, and "week" is choosing another week.
fn ways_to_use(tab: BrowserTab) -> List<List<Text>> {
  var ways = List<List<Text>>()
  for label in tab.texts(css(".desk button")).filter(label => label != "Other weeks") {
    ways.push(if label == "Put it back" { ["tap", label] } else { [label] })
  }

  ways.push(["week"])
  ways.push(["This week's comics", "Go back to the night before", "Go back"])
  if tab.count(css(".movable")) > 0 { ways.extend([["down"], ["backspace"]]) }
  ways
}

test "no control changes a game that its tab isn't showing, and each brings the tab up to date" {
  set_time_limit(120s)
  shown = each_screen()[each(0..3)]
  played = perfect_nights()
  newer = each(
    Progress { nights: played[..4], tonight: played[4] },
    Progress { nights: played[..5], is_morning: true },
  )

  tab = open_tab("/")
  save_game(tab, newer)
  up_to_date = tab.screen()
  save_game(tab, shown)
  for steps in ways_to_use(tab) {
    save_game(tab, shown)
    save_game(tab, newer, is_heard: false)
    for step in steps {
      match step {
        "down" | "backspace" => tab.press_in(css("#magnet-18"), step)
        "tap" => tab.focus(css("#magnet-18"))
        "week" => choose_week(tab, 3)
        else => tab.click(step)
      }
    }

    expect saved_text(tab) == json.encode(newer)
    expect tab.screen() == up_to_date
  }
}

test "the game goes on when the browser won't save it" {
  tab = open_tab("/")
  tab.set_storage_full(true)
  wake_up(tab)
  tab.click("Lights out")
  expect tab.is_visible("Tuesday, 3 a.m.")
}

test "days that couldn't be saved are saved once there's room" {
  tab = open_tab("/")
  for is_full in [false, true, false] {
    tab.set_storage_full(is_full)
    wake_up(tab)
    tab.click("Lights out")
  }

  tab.reload()
  expect tab.is_visible("Thursday, 3 a.m.")
}

// Moves a magnet that hasn't crept tonight, and returns false if it wouldn't go that way.
fn creep(tab: BrowserTab, edit dice: random.Rng, edit used: List<Text>) -> Bool {
  before = sheets(tab)
  (id, _) = before[dice.below(before.size)].cut(' ')
  if used.has(id) { return false }
  key = ["left", "right", "up", "down"][dice.below(4)]
  for _ in 0..1 + dice.below(8) { tab.press_in(css("#{id}"), key) }
  if sheets(tab) == before { return false }
  used.push(id)
  true
}

test "on drawn nights, the forecast comes true, and each way back shows the door that was there" {
  set_time_limit(120s)
  (seed, week) = each(
    (1, Twist.ordinary),
    (2, Twist.ordinary),
    (3, Twist.ordinary),
    (4, Twist.ordinary),
    (5, Twist.mom_away),
    (6, Twist.step_stool),
    (7, Twist.fresh_wax),
  )
  var dice = random.new(seed)
  tab = open_tab("/")
  load(tab, [], twist: week)
  moves = week.surface.magnets_a_night

  // For each night, the door at dusk and after each step.
  var history = List<List<List<Text>>>()
  for _ in 0..3 {
    var doors: List<List<Text>> = [sheets(tab)], used = List<Text>()
    while doors.size <= moves {
      if creep(tab, edit dice, edit used) { doors.push(sheets(tab)) }
    }

    tab.reload()
    expect sheets(tab) == doors[moves]
    expect_the_forecast_to_come_true(tab)
    tab.click("Redo last night")
    expect sheets(tab) == doors[moves]
    tab.click("Undo")
    expect sheets(tab) == doors[moves - 1]
    expect_the_forecast_to_come_true(tab)
    tab.click("Lights out")
    history.push(doors)
  }

  number = dice.below(3)
  tab.click("This week's comics")
  tab.click(["Monday", "Tuesday", "Wednesday"][number])
  tab.click("Go back to the night before")
  tab.click("Go back")
  for steps in reverse 0..moves {
    expect sheets(tab) == history[number][steps]
    if steps > 0 { tab.click("Undo") }
  }

  expect tab.is_disabled("Undo")
}
