import random
import test_tabs { BrowserTab, css, open_tab }
import ./helpers {
  call_him, carry, dog, drag, grandpa, load, magnet_of, magnets_left, menu, open_kitchen, point,
  position, throw_out,
}
import ./rules/door { Door }
import ./rules/helpers as doors { slide }
import ./rules/night { Night }
import ./rules/pin { Pin }
import ./story/schedule { first_door }
import ./story/tours { weeks_with_every_scene }
import ./story/week { Week }
import ./story/wording { capitalized }

with test_tabs

test "a drag uses up one magnet, however often it's adjusted, and Undo gives it back" {
  tab = open_kitchen()
  expect magnets_left(tab) == "3 left" and tab.is_disabled("Undo")
  drag(tab, call_him, 440, 250)
  drag(tab, call_him, 450, 290)
  expect position(tab, call_him) == (450, 290) and magnets_left(tab) == "2 left"
  tab.click("Undo")
  expect position(tab, call_him) == (462, 104) and magnets_left(tab) == "3 left"
}

test "a magnet stops at the edge of the circle that's drawn for it" {
  tab = open_kitchen()
  carry(tab, call_him, 462, 560)
  expect ["cx", "cy", "r"].map(name => tab.attribute(css(".reach"), name) else "")
    == ["462", "104", "200"]
  expect position(tab, call_him) == (462, 304)
}

test "a fourth magnet won't budge" {
  tab = open_kitchen()
  drag(tab, call_him, 440, 250)
  drag(tab, grandpa, 590, 400)
  drag(tab, dog, 120, 560)
  drag(tab, throw_out, 300, 400)
  expect position(tab, throw_out) == (226, 318) and magnets_left(tab) == "0 left"
}

test "a tap, or a drag that's called off with Escape, costs nothing" {
  tab = open_kitchen()
  drag(tab, call_him, 464, 106)
  carry(tab, dog, 120, 560)
  expect magnets_left(tab) == "2 left"
  tab.press("escape")
  point(tab, 130, 600)
  tab.pointer_up()
  expect position(tab, dog) == (120, 486) and magnets_left(tab) == "3 left"
}

test "a second finger doesn't disturb the first" {
  tab = open_kitchen()
  tab.finger_down(css(".door"), 120.0, 486.0)
  tab.finger_down(css(".door"), 590.0, 308.0, finger: 2)
  tab.finger_move(css(".door"), 590.0, 400.0, finger: 2)
  tab.finger_up(finger: 2)
  tab.finger_move(css(".door"), 120.0, 560.0)
  tab.finger_up()
  expect position(tab, dog) == (120, 560) and position(tab, grandpa) == (590, 308)
  expect not tab.is_disabled("Undo")
}

test "a drag costs nothing if the browser cancels the touch" {
  tab = open_kitchen()
  tab.finger_down(css(".door"), 120.0, 486.0)
  tab.finger_move(css(".door"), 120.0, 560.0)
  expect position(tab, dog) == (120, 560) and magnets_left(tab) == "2 left"
  tab.cancel_touch()
  expect position(tab, dog) == (120, 486) and magnets_left(tab) == "3 left"
}

test "the arrow keys move a magnet, which keeps the focus" {
  tab = open_kitchen()
  tab.focus("“Call him”")
  for key in ["down", "down", "left"] { tab.press(key) }
  expect position(tab, call_him) == (442, 144) and magnets_left(tab) == "2 left"
  expect tab.is_focused("“Call him”")
}

test "nudging a magnet back to where it was gives the move back" {
  tab = open_kitchen()
  tab.focus("“Call him”")
  for key in ["down", "up"] { tab.press(key) }
  expect position(tab, call_him) == (462, 104) and magnets_left(tab) == "3 left"
}

test "a press in the shadow of one sheet shows the circle of the sheet that it takes hold of" {
  tab = open_kitchen()
  drag(tab, call_him, 560, 270)
  tab.focus("Undo")

  // The note ends 340 down, over Grandpa's photo.
  point(tab, 570, 341)
  tab.pointer_down()
  expect tab.attribute(css(".held"), "id") == "magnet-{grandpa}"
  expect tab.attribute(css(".reach"), "cx") == "590"
}

// The circle and the advice both have to be about this one sheet.
fn expect_chosen(tab: BrowserTab, pin: Pin, dusk: Door) {
  start = dusk.pin(pin.magnet)?.at else panic("no such magnet")
  expect ["cx", "cy"].map(name => tab.attribute(css(".reach"), name) else "")
    == ["{start.x}", "{start.y}"]
  expect tab.texts(css(".advice b")) == ["{capitalized(pin.sheet.title())}:"]
}

test "wherever a press lands near an edge, just one sheet is held, described and given the keys" {
  set_time_limit(120s)
  is_finger = each(false, true)
  tab = open_kitchen()
  drag(tab, call_him, 560, 270)
  dusk = first_door(:ordinary)
  door = Night.after(dusk, :dull, [slide(call_him, 560, 270)]).door

  // These cross the note's bottom and right edges, and the dragon's left, each over another sheet.
  for offset in -3..=4 {
    for (x, y) in [(570, 340 + offset), (616 + offset, 320), (372 + offset, 700)] {
      pin = door.front_pin_at(Spot { x, y }) else panic("no sheet there")
      tab.focus("Undo")
      if is_finger {
        tab.finger_down(css(".door"), F64(x), F64(y))
      } else {
        point(tab, x, y)
        tab.pointer_down()
      }

      expect tab.attribute(css(".held"), "id") == "magnet-{pin.magnet}"
      expect_chosen(tab, pin, dusk)
      if is_finger { tab.finger_up() } else { tab.pointer_up() }
      expect_chosen(tab, pin, dusk)
      expect tab.is_focused(css("#magnet-{pin.magnet}"))
    }
  }
}

test "the sheet that's held stays chosen, wherever the focus goes" {
  tab = open_kitchen()
  carry(tab, dog, 120, 560)
  tab.press(each("tab", "shift+tab"))
  expect_chosen(tab, first_door(:ordinary).pins[dog], first_door(:ordinary))
}

test "Alt and the left arrow is the browser's Back, and doesn't use up a magnet" {
  tab = open_kitchen()
  tab.press_in("“Call him”", "alt+left")
  expect position(tab, call_him) == (462, 104) and magnets_left(tab) == "3 left"
}

test "no shortcut of the browser's or the system's moves a magnet" {
  tab = open_kitchen()
  for held in ["alt", "ctrl", "meta", "alt+shift", "ctrl+shift", "meta+shift", "ctrl+alt"] {
    for key in ["left", "right", "up", "down"] {
      tab.press_in("“Call him”", "{held}+{key}")
      expect position(tab, call_him) == (462, 104) and magnets_left(tab) == "3 left"
    }
  }
}

// Lines a magnet up with a spot by the keys alone, first across and then down.
fn steer(tab: BrowserTab, magnet: Int, x: Int, y: Int) {
  tab.focus(css("#magnet-{magnet}"))
  for _ in 0..800 {
    (now_x, now_y) = position(tab, magnet)
    if (now_x, now_y) == (x, y) { return }
    across = if now_x < x { "right" } else { "left" }
    down = if now_y < y { "down" } else { "up" }
    tab.press("shift+{if now_x != x { across } else { down }}")
  }
}

test "the keys can put the menu in the gap beside the bill, as a drag can" {
  set_time_limit(120s)
  tab = open_tab("/")
  steer(tab, menu, 159, 104)
  expect position(tab, menu) == (159, 104) and magnets_left(tab) == "2 left"
  expect tab.has_text(css(".forecast"), "Mom: Throw this out → Grandpa's photo")
}

test "on drawn doors, the keys can put a magnet wherever a drag can" {
  set_time_limit(120s)
  count = each(1..=6)
  var dice = random.new(count)
  nights = weeks_with_every_scene()[count][..count]
  night = Night(Week.after(:ordinary, nights).door, :dull)

  // A drag that's aimed at another sheet ends up against an edge, where there's the least room.
  pins = night.door.pins
  magnet = pins[dice.below(pins.size)].magnet
  dragged = aiming.toward(night, magnet, pins[dice.below(pins.size)].center())
    else panic("the magnet can't move")

  tab = open_tab("/")
  load(tab, nights)
  steer(tab, magnet, dragged.to.x, dragged.to.y)
  expect position(tab, magnet) == (dragged.to.x, dragged.to.y)
}

test "on fresh wax, two magnets move, and each goes 300 by drag or by keys" {
  tab = open_kitchen()
  load(tab, [], twist: :fresh_wax)
  expect magnets_left(tab) == "2 left" and tab.count(css(".magnets-left svg")) == 2
  call = magnet_of(tab, "“Call him”")
  carry(tab, call, 640, 44)
  expect tab.attribute(css(".reach"), "r") == "300" and position(tab, call) == (514, 44)
  tab.pointer_up()

  make = magnet_of(tab, "“Make this”")
  for _ in 0..20 { tab.press_in("“Make this”", "right") }
  expect position(tab, make) == (514, 290) and magnets_left(tab) == "0 left"

  bill = magnet_of(tab, "the electric bill")
  drag(tab, bill, 76, 500)
  expect position(tab, bill) == (76, 650)
  expect tab.has_text(
    css(".advice"),
    "It won't budge, since two magnets have already crept tonight.",
  )
  drag(tab, make, 300, 290)
  expect position(tab, make) == (300, 290)
}
