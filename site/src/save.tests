import test_tabs { BrowserTab, css, open_tab }
import ./helpers {
  call_him, carry, choose_week, dog, drag, load, magnet_of, open_kitchen, position, save_game,
  save_text, saved_text, throw_out, wake_up,
}
import ./rules/helpers as rules
import ./story/helpers as weeks { idle_nights, perfect_nights }

with test_tabs

test "a reload keeps the night's slides, and the morning's comic" {
  tab = open_tab("/")
  tab.press_in("“Call him”", "down")
  tab.reload()
  expect position(tab, call_him) == (462, 124) and tab.is_visible("2 left")
  tab.click("Let morning come")
  tab.reload()
  expect tab.count(css("figure")) == 4 and tab.is_visible("Lights out")
}

test "a game with moves in two weeks is saved in the very text that it always was" {
  tab = open_kitchen()
  drag(tab, call_him, 440, 250)
  choose_week(tab, 4)
  drag(tab, magnet_of(tab, "“Call him”"), 480, 44)
  expect saved_text(tab)
    == `{"nights":[],"tonight":[{"magnet":4,"to":{"x":440,"y":250}}],"is_morning":false,"scrapbook":[],"showing":"fresh_wax","later_weeks":[["fresh_wax",{"nights":[],"tonight":[{"magnet":1,"to":{"x":480,"y":44}}],"is_morning":false}]],"past_records":[]}`
}

test "a save that was edited by hand can't break the rules, or stop the morning coming" {
  tab = open_tab("/")
  save_text(
    tab,
    each("nonsense", `{"is_morning":true}`, `{"tonight":[{"magnet":4,"to":{"x":300,"y":500}}]}`),
  )
  tab.reload()
  expect position(tab, call_him) == (462, 104) and tab.is_visible("3 left")
  tab.click("Let morning come")
  expect tab.is_visible("The Daily Door")
}

test "a saved slide onto a sheet counts once it has left, unless an earlier one broke another rule" {
  swap = [rules.slide(throw_out, 120, 486), rules.slide(dog, 226, 318)]
  tab = open_tab("/")
  load(tab, [], tonight: swap)
  tab.reload()
  expect position(tab, throw_out) == (120, 486) and position(tab, dog) == (226, 318)
  expect tab.is_visible("1 left")

  out_of_reach = rules.slide(call_him, 300, 500)
  load(tab, [], tonight: [out_of_reach] + swap)
  tab.reload()
  expect [call_him, throw_out, dog].map(magnet => position(tab, magnet))
    == [(462, 104), (226, 318), (120, 486)]
  expect tab.is_visible("3 left")
}

test "a drag is dropped if another tab moves on to the next night" {
  tab = open_kitchen()
  carry(tab, dog, 120, 560)
  save_text(tab, `{"nights":[[]]}`)
  tab.pointer_up()
  expect tab.is_visible("Tuesday, 3 a.m.") and position(tab, dog) == (120, 486)
}

test "two tabs play the same game" {
  (first, second) = (open_tab("/"), open_tab("/"))
  first.press_in("“Call him”", "down")
  second.press_in("the dog's photo", "down")
  expect first.is_visible("1 left") and second.is_visible("1 left")
  first.click("Let morning come")
  second.click("Lights out")
  expect first.is_visible("Tuesday, 3 a.m.")
}

test "a tab that was left at Sunday dinner can't wipe out the next week" {
  tab = open_tab("/")
  load(tab, idle_nights(7))
  save_game(tab, Progress { nights: perfect_nights()[..4] }, is_heard: false)
  tab.click("Haunt the week again")
  expect tab.is_visible("Friday, 3 a.m.")
}

// A night, a morning and Sunday dinner. Between them they have every control that saves.
fn each_screen() -> List<Progress> {
  played = perfect_nights()
  [
    Progress { nights: played[..1], tonight: played[1] },
    Progress { nights: played[..3], is_morning: true },
    Progress { nights: played },
  ]
}

// Each way to use the screen is a run of steps, where "down" and "backspace" are those keys on a
// note that has moved, "tap" is choosing that note, and "week" is choosing another week.
fn ways_to_use(tab: BrowserTab) -> List<List<Text>> {
  var ways = List<List<Text>>()
  for label in tab.texts(css(".desk button")).filter(label => label != "Other weeks") {
    ways.push(if label == "Put it back" { ["tap", label] } else { [label] })
  }

  ways.push(["week"])
  ways.push(["This week's comics", "Go back to the night before", "Go back"])
  if tab.count(css(".movable")) > 0 { ways.extend([["down"], ["backspace"]]) }
  ways
}

test "no control changes a game that its tab isn't showing, and each brings the tab up to date" {
  set_time_limit(120s)
  shown = each_screen()[each(0..3)]
  played = perfect_nights()
  newer = each(
    Progress { nights: played[..4], tonight: played[4] },
    Progress { nights: played[..5], is_morning: true },
  )

  tab = open_tab("/")
  save_game(tab, newer)
  up_to_date = tab.screen()
  save_game(tab, shown)
  for steps in ways_to_use(tab) {
    save_game(tab, shown)
    save_game(tab, newer, is_heard: false)
    for step in steps {
      match step {
        "down" | "backspace" => tab.press_in(css("#magnet-18"), step)
        "tap" => tab.focus(css("#magnet-18"))
        "week" => choose_week(tab, 3)
        else => tab.click(step)
      }
    }

    expect saved_text(tab) == json.encode(newer)
    expect tab.screen() == up_to_date
  }
}

test "the game goes on when the browser won't save it" {
  tab = open_tab("/")
  tab.set_storage_full(true)
  wake_up(tab)
  tab.click("Lights out")
  expect tab.is_visible("Tuesday, 3 a.m.")
}

test "days that couldn't be saved are saved once there's room" {
  tab = open_tab("/")
  for is_full in [false, true, false] {
    tab.set_storage_full(is_full)
    wake_up(tab)
    tab.click("Lights out")
  }

  tab.reload()
  expect tab.is_visible("Thursday, 3 a.m.")
}
