import random
import test_tabs { BrowserTab, css, open_tab, wait }
import ./helpers { Ruler, grandpa, magnets_left, position, sheets, throw_out }

with test_tabs

// Touches Grandpa's photo on a phone, and moves to each of these distances below that, in pixels.
fn slip_on_a_phone(distances: [F64]) -> BrowserTab {
  tab = open_tab("/")
  tab.resize(390, 844)
  tab.finger_down(css("html"), 326.0, 289.0)
  for distance in distances { tab.finger_move(css("html"), 326.0, 289.0 + distance) }
  tab.finger_up()
  tab
}

test "on a phone, a finger that slips less than 10 pixels has only tapped" {
  tab = slip_on_a_phone([each(4.0, 9.0)])
  expect position(tab, grandpa) == (590, 308) and magnets_left(tab) == "3 left"
  expect tab.has_text(css(".advice"), "Grandpa's photo: Mom and Josie can read it.")
}

test "on a phone, a finger that goes further drags, and can come back for a smaller move" {
  (last, y) = each((30.0, 372), (4.0, 316))
  tab = slip_on_a_phone([30.0, last])
  expect position(tab, grandpa) == (590, y) and magnets_left(tab) == "2 left"
}

// From the smallest door to the largest. They're all too short for the page, apart from the last.
const windows: List<(Int, Int)> = [(320, 600), (390, 844), (800, 700), (1024, 700), (1920, 1200)]

// A press, and where it began, in pixels from the window's corner.
data Press { tab: BrowserTab, is_finger: Bool, x: F64, y: F64 }

// Presses somewhere on “Throw this out”, which has bare door below it and to its right.
fn press_the_note(tab: BrowserTab, is_finger: Bool, edit dice: random.Rng) -> Press {
  (x, y) = (186.0 + 80.0 * dice.float(), 310.0 + 60.0 * dice.float())
  if is_finger {
    tab.finger_down(css(".door"), x, y)
  } else {
    tab.point_at(css(".door"), x, y)
    tab.pointer_down()
  }

  pixel = Ruler(tab).in_pixels(x, y)
  Press { tab, is_finger, x: pixel.0, y: pixel.1 }
}

fn Press.move(self, across: F64, down: F64) {
  page = @tab.bounding_box(css("html"))
  (x, y) = (@x + across - page.x, @y + down - page.y)
  if @is_finger { @tab.finger_move(css("html"), x, y) } else { @tab.point_at(css("html"), x, y) }
}

fn Press.let_go(self) {
  if @is_finger { @tab.finger_up() } else { @tab.pointer_up() }
}

// What can become of the door while it's pressed.
type Upset = stays | resizes | scrolls

fn upset_the_door(tab: BrowserTab, upset: Upset, width: Int, height: Int) {
  match upset {
    :stays => {}
    :resizes => tab.resize(width * 9 / 10, height * 4 / 5)
    :scrolls => tab.press("pagedown")
  }

  wait(1s)
}

test "however the door is drawn or upset, a press that stays within 10 pixels moves nothing" {
  set_time_limit(120s)
  (is_finger, upset) = (each(false, true), each(Upset.all))
  var dice = random.new(Int(upset))
  tab = open_tab("/")
  dusk = sheets(tab)
  for (width, height) in windows {
    tab.resize(width, height)
    tab.press("home")
    wait(1s)
    press = press_the_note(tab, is_finger, edit dice)
    upset_the_door(tab, upset, width, height)
    for distance in [9.9 * dice.float(), 9.9, 9.9] {
      angle = 6.28 * dice.float()
      press.move(distance * angle.cos(), distance * angle.sin())
    }

    press.let_go()
    expect sheets(tab) == dusk and magnets_left(tab) == "3 left"
  }
}

test "however the door is drawn or upset, a drag moves its sheet by what the pointer moved" {
  set_time_limit(120s)
  (is_finger, upset) = (each(false, true), each(Upset.all))
  var dice = random.new(Int(upset))
  tab = open_tab("/")
  for (width, height) in windows {
    tab.resize(width, height)
    tab.press("home")
    wait(1s)
    press = press_the_note(tab, is_finger, edit dice)
    scale = Ruler(tab).units_per_pixel()
    for step, distance in [10.1, 10.0 + 40.0 * dice.float(), 3.0 + 6.0 * dice.float()] {
      if step == 1 { upset_the_door(tab, upset, width, height) }
      angle = 1.57 * dice.float()
      (across, down) = (distance * angle.cos(), distance * angle.sin())
      press.move(across, down)

      // Both ends of the drag are rounded to a unit.
      (x, y) = position(tab, throw_out)
      expect (F64(x - 226) - across * scale.0).abs() < 1.0
      expect (F64(y - 318) - down * scale.1).abs() < 1.0
    }

    held_at = position(tab, throw_out)
    press.let_go()
    expect position(tab, throw_out) == held_at and magnets_left(tab) == "2 left"
    tab.click("Undo")
  }
}
