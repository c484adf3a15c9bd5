import test_tabs { BrowserTab, css, open_tab }
import ../helpers {
  bill, call_him, carry, choose_week, dog, drag, expect_the_forecast_to_come_true, grandpa, load,
  magnet_of, menu, open_kitchen, pass_nights, position, sheets, tap, throw_out, wake_up,
}
import ../story/helpers as weeks { idle_nights }

with test_tabs

fn put_back(tab: BrowserTab, magnet: Int) {
  tap(tab, magnet)
  tab.click("Put it back")
}

fn take_back_the_first_of_three(tab: BrowserTab) {
  drag(tab, call_him, 440, 250)
  drag(tab, dog, 120, 560)
  drag(tab, bill, 82, 100)
  expect tab.is_visible("0 left") and tab.count(css(".trail")) == 3
  put_back(tab, call_him)
}

test "the first of three moves can be put back, and its magnet spent on another sheet" {
  tab = open_kitchen()
  take_back_the_first_of_three(tab)
  expect [call_him, dog, bill].map(magnet => position(tab, magnet))
    == [(462, 104), (120, 560), (82, 100)]
  expect tab.is_visible("1 left") and tab.count(css(".trail")) == 2
  expect tab.texts(css(".advice b")) == ["“Call him”:"] and tab.is_disabled("Put it back")
  expect tab.texts(css(".forecast li")) == [
    "Dad: Call him → the plumber's card",
    "Dad: Say yes → Gerald's invitation",
    "Mom: Throw this out → the pizza menu",
    "Pip: Frame this → the dragon drawing",
  ]
  drag(tab, grandpa, 590, 360)
  expect position(tab, grandpa) == (590, 360) and tab.is_visible("0 left")
  expect_the_forecast_to_come_true(tab)
}

test "putting back is saved, and Undo then takes back just the other magnets" {
  tab = open_kitchen()
  take_back_the_first_of_three(tab)
  door = sheets(tab)
  tab.reload()
  expect sheets(tab) == door
  for places in [[(462, 104), (120, 560), (82, 40)], [(462, 104), (120, 486), (82, 40)]] {
    tab.click("Undo")
    expect [call_him, dog, bill].map(magnet => position(tab, magnet)) == places
  }

  expect tab.is_visible("3 left") and tab.is_disabled("Undo")
}

test "a sheet goes back to its old depth" {
  tab = open_kitchen()
  (date, dusk) = (magnet_of(tab, "the calendar page"), sheets(tab))
  drag(tab, date, 330, 480)
  drag(tab, dog, 120, 560)
  tap(tab, date)
  expect tab.has_text(css(".advice"), "Josie and Pip can read it.")
  tab.click("Put it back")
  expect position(tab, date) == (372, 650) and tab.is_visible("2 left")
  expect sheets(tab)[..11] == dusk[..dog] + dusk[dog + 1..]
  expect tab.has_text(css(".advice"), "Its words are covered, so nobody can read it.")
}

test "Backspace or Delete puts back all of a sheet's moves, and it keeps the focus" {
  tab = open_kitchen()
  drag(tab, call_him, 440, 250)
  drag(tab, dog, 120, 560)
  drag(tab, call_him, 420, 240)
  tab.press_in("“Call him”", each("backspace", "delete"))
  expect position(tab, call_him) == (462, 104) and tab.is_visible("2 left")
  expect tab.is_focused("“Call him”") and tab.texts(css(".advice b")) == ["“Call him”:"]
  tab.click("Undo")
  expect tab.is_visible("3 left")
}

test "“Put it back” works on a sheet that was reached by Tab" {
  tab = open_kitchen()
  drag(tab, call_him, 440, 250)
  drag(tab, dog, 120, 560)
  tab.press_in("the dog's photo", "shift+tab")
  tab.click("Put it back")
  expect position(tab, call_him) == (462, 104) and position(tab, dog) == (120, 560)
}

test "only a sheet that has moved tonight can be put back" {
  tab = open_kitchen()
  expect tab.is_disabled("Put it back")
  drag(tab, dog, 120, 560)
  tap(tab, menu)
  expect tab.is_disabled("Put it back")
  (door, screen) = (sheets(tab), tab.screen())
  tab.press("backspace")
  expect sheets(tab) == door and tab.screen() == screen
  wake_up(tab)
  tab.click("Lights out")
  tap(tab, dog)
  expect tab.is_visible("Tuesday, 3 a.m.") and tab.is_disabled("Put it back")
  tab.press("backspace")
  expect position(tab, dog) == (120, 560)
}

test "on wax, a sheet can be put back on a night that's been gone back to" {
  tab = open_kitchen()
  choose_week(tab, 4)
  (call, power_bill) = (magnet_of(tab, "“Call him”"), magnet_of(tab, "the electric bill"))
  drag(tab, call, 480, 44)
  drag(tab, power_bill, 76, 500)
  expect tab.has_text(css(".forecast"), "Dad: Call him → Grandpa's photo")
  expect_the_forecast_to_come_true(tab)
  tab.click("Redo last night")
  put_back(tab, call)
  expect position(tab, call) == (214, 44) and position(tab, power_bill) == (76, 500)
  expect tab.is_visible("1 left")
  expect tab.has_text(css(".forecast"), "Dad: Call him → the plumber's card")
  expect_the_forecast_to_come_true(tab)
  tab.click("Scrapbook")
  for title in ["Grandpa's photo", "the plumber's card"] {
    scenes = tab.texts(css("[aria-label=\"Scenes about {title}\"] p"))
    expect scenes.any(scene => scene.starts_with("Call him (grown-up) "))
  }
}

test "nothing is put back during a drag, or by a shortcut of the browser's" {
  tab = open_kitchen()
  drag(tab, dog, 120, 560)
  for held in ["alt", "ctrl", "meta"] { tab.press_in("the dog's photo", "{held}+backspace") }
  carry(tab, dog, 140, 580)
  expect tab.is_disabled("Put it back")
  for key in ["backspace", "delete"] { tab.press(key) }
  tab.press("escape")
  tab.pointer_up()
  expect position(tab, dog) == (120, 560) and tab.is_visible("2 left")
}

test "a sheet stays out while another magnet is in its place, and the advice says whose" {
  tab = open_kitchen()
  drag(tab, dog, 120, 620)
  drag(tab, throw_out, 120, 480)
  door = sheets(tab)
  tap(tab, dog)
  advice = "To put it back, first move “Throw this out” out of the way."
  expect tab.is_disabled("Put it back") and tab.has_text(css(".advice"), advice)
  tab.press("backspace")
  expect sheets(tab) == door and tab.is_visible("1 left")

  drag(tab, throw_out, 260, 440)
  tap(tab, dog)
  expect not tab.has_text(css(".advice"), advice)
  tab.click("Put it back")
  expect position(tab, dog) == (120, 486) and position(tab, throw_out) == (260, 440)
}

test "a slide that needed a dropped step stays, through a reload and into the morning" {
  tab = open_kitchen()
  drag(tab, dog, 120, 620)
  drag(tab, throw_out, 120, 480)
  drag(tab, menu, 226, 318)
  drag(tab, throw_out, 340, 440)
  put_back(tab, dog)
  door = sheets(tab)
  expect [dog, menu, throw_out].map(magnet => position(tab, magnet))
    == [(120, 486), (226, 318), (340, 440)]
  tab.reload()
  expect sheets(tab) == door and tab.is_visible("1 left")
  expect_the_forecast_to_come_true(tab)
  tab.click("Redo last night")
  expect sheets(tab) == door
}

test "the night's three buttons fit in one row, on a phone or beside the door" {
  tab = open_kitchen()
  for width in [320, 360, 390, 420, 900, 1400] {
    tab.resize(width, 800)
    row = tab.bounding_box(css(".night-buttons"))
    var edge = row.x
    for label in ["Undo", "Put it back", "Let morning come"] {
      button = tab.bounding_box(label)
      expect button.y == row.y and button.x >= edge and not tab.overflows_horizontally(label)
      edge = button.x + button.width
    }

    expect edge <= row.x + row.width + 0.5 and not tab.overflows_horizontally(css("html"))
  }
}

test "the advice says that “Throw this out” goes with any paper, and why a sheet won't budge" {
  tab = open_kitchen()
  tap(tab, throw_out)
  expect tab.texts(css(".advice")) == ["“Throw this out”: Mom can read it. It goes with any paper."]
  drag(tab, call_him, 440, 250)
  drag(tab, grandpa, 590, 400)
  drag(tab, dog, 120, 560)
  tap(tab, menu)
  expect tab.texts(css(".advice")) == [
    "The pizza menu: Mom can read it. It won't budge, since three magnets have already crept tonight.",
  ]
}

test "choosing a sheet says who can read it and what it goes with" {
  tab = open_kitchen()
  tab.focus("Grandpa's photo")
  expect tab.texts(css(".advice")) == [
    "Grandpa's photo: Mom and Josie can read it. It goes with “Call him”, “Throw this out”, “Ask to dinner” and “Frame this”.",
  ]
  tab.focus("“Say yes”")
  expect tab.texts(css(".advice"))
    == ["“Say yes”: Dad and Mom can read it. It goes with Gerald's invitation."]
  tab.focus("the calendar page")
  expect tab.has_text(css(".advice"), "Its words are covered")
}

test "the advice doesn't say that nobody can read a note which Dad is about to act on" {
  tab = open_kitchen()
  drag(tab, call_him, 327, 158)
  expect tab.texts(css(".forecast li"))[1] == "Dad: Say yes → Gerald's invitation"
  tab.focus("“Say yes”")
  expect tab.has_text(css(".advice"), "Its words are covered for now, but Dad will get to read it.")
}

fn advice_on(tab: BrowserTab, title: Str) -> Text {
  tab.focus(title)
  tab.texts(css(".advice"))[0]
}

test "a sheet at Mom's height is out of view while she's away, and not once she's back" {
  tab = open_tab("/")
  load(tab, idle_nights(1), twist: :mom_away)
  expect advice_on(tab, "“Make this”").contains("Nobody can read it at that height.")
  expect tab.texts(css(".forecast .unread")).has("Nobody: Make this is out of everyone's view")
  expect advice_on(tab, "the electric bill").contains("Nobody can read it at that height.")
  pass_nights(tab, 4)
  expect advice_on(tab, "the electric bill").contains(": Mom can read it.")
  expect tab.texts(css(".forecast li")).has("Mom: Make this → the kale recipe")
}
