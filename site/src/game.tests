import random
import test_tabs { BrowserTab, css, open_tab }
import ./helpers { dog, expect_the_forecast_to_come_true, load, position, sheets, wake_up }
import ./story/twist { Twist }

with test_tabs

test "last night can be redone, even while its morning is playing" {
  tab = open_tab("/")
  wake_up(tab)
  tab.click("Lights out")
  tab.press_in("the dog's photo", "down")
  tab.click("Let morning come")
  tab.click("Redo last night")
  expect tab.is_visible("Tuesday, 3 a.m.") and tab.texts(css(".score")) == ["1 of 7"]
  expect position(tab, dog) == (120, 506)
  tab.click("Undo")
  expect position(tab, dog) == (120, 486)
}

// Moves a magnet that hasn't crept tonight, and returns false if it wouldn't go that way.
fn creep(tab: BrowserTab, edit dice: random.Rng, edit used: List<Text>) -> Bool {
  before = sheets(tab)
  (id, _) = before[dice.below(before.size)].cut(' ')
  if used.has(id) { return false }
  key = ["left", "right", "up", "down"][dice.below(4)]
  for _ in 0..1 + dice.below(8) { tab.press_in(css("#{id}"), key) }
  if sheets(tab) == before { return false }
  used.push(id)
  true
}

test "on drawn nights, the forecast comes true, and each way back shows the door that was there" {
  set_time_limit(120s)
  (seed, week) = each(
    (1, Twist.ordinary),
    (2, Twist.ordinary),
    (3, Twist.ordinary),
    (4, Twist.ordinary),
    (5, Twist.mom_away),
    (6, Twist.step_stool),
    (7, Twist.fresh_wax),
  )
  var dice = random.new(seed)
  tab = open_tab("/")
  load(tab, [], twist: week)
  moves = week.surface.magnets_a_night

  // For each night, the door at dusk and after each step.
  var history = List<List<List<Text>>>()
  for _ in 0..3 {
    var doors: List<List<Text>> = [sheets(tab)], used = List<Text>()
    while doors.size <= moves {
      if creep(tab, edit dice, edit used) { doors.push(sheets(tab)) }
    }

    tab.reload()
    expect sheets(tab) == doors[moves]
    expect_the_forecast_to_come_true(tab)
    tab.click("Redo last night")
    expect sheets(tab) == doors[moves]
    tab.click("Undo")
    expect sheets(tab) == doors[moves - 1]
    expect_the_forecast_to_come_true(tab)
    tab.click("Lights out")
    history.push(doors)
  }

  number = dice.below(3)
  tab.click("This week's comics")
  tab.click(["Monday", "Tuesday", "Wednesday"][number])
  tab.click("Go back to the night before")
  tab.click("Go back")
  for steps in reverse 0..moves {
    expect sheets(tab) == history[number][steps]
    if steps > 0 { tab.click("Undo") }
  }

  expect tab.is_disabled("Undo")
}
