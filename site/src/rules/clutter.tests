import ./helpers { door_with, note }
import ./morning { forecast }
import ./sheets { Paper }

test "a note goes up beside its paper, at the right height, and covers nothing" {
  var door = door_with([(:paper(:dog), 200, 250), (:paper(:plumber), 560, 250)])
  expect stick_up(edit door, note(:call), door.pins[0].center(), :usual, :mom)
  expect not door.pins[2].outline().overlaps(door.pins[0].outline())
  expect forecast(door, :usual).map(errand => (errand.reader, errand.paper)) == [(:mom, :dog)]
}

test "the door has room for every paper at once, and only refuses when it has no bare steel" {
  var door = Door()
  middle = Spot { x: 340, y: 390 }
  for paper in Paper.all {
    expect stick_up(edit door, :paper(paper), middle, :usual, :mom)
  }

  while stick_up(edit door, note(:call), middle, :usual, :mom) {}
  for y in 0..door_height by search_step {
    for x in 0..door_width by search_step { expect not door.put_up(note(:call), Spot { x, y }) }
  }
}

fn is_at_stool_height(pin: Pin) -> Bool { pin.writing().top >= 90 and pin.writing().bottom <= 340 }

test "on his stool, Pip puts things up at that height for as long as it has any bare steel" {
  var door = Door()
  while door.pins.all(is_at_stool_height) {
    expect stick_up(edit door, note(:call), Spot { x: 340, y: 215 }, :pip_on_stool, :pip)
  }

  door.take_down(door.next_magnet - 1)
  for y in 0..door_height by search_step {
    for x in 0..door_width by search_step {
      pin = door.new_pin(note(:call), Spot { x, y })
      expect not (door.grips(pin) and is_at_stool_height(pin))
    }
  }
}
