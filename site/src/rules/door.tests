import ./helpers { door_with, note }

// The photo spans 238 to 362 across, and 286 to 426 down.
fn note_and_photo() -> Door {
  door_with([(note(:call), 100, 100), (:paper(:dog), 300, 300)])
}

test "a magnet carries its sheet to the front" {
  var door = note_and_photo()
  expect door.slide(0, Spot { x: 500, y: 40 })
  expect door.pins.map(pin => (pin.sheet, pin.at.x)) == [(:paper(:dog), 300), (note(:call), 500)]
}

test "a magnet can stand beside another sheet, but not on it" {
  var door = note_and_photo()
  expect not door.slide(0, Spot { x: 225, y: 350 })
  expect not door.put_up(note(:pay), Spot { x: 300, y: 439 })
  expect door == note_and_photo()
  expect door.slide(0, Spot { x: 224, y: 350 })
  expect door.put_up(note(:pay), Spot { x: 300, y: 440 })
}

test "no sheet hangs over an edge of the door" {
  var door = note_and_photo()
  (x, y) = each((55, 100), (625, 100), (100, 13), (100, 711), (Int.max_value(), 0))
  expect not door.slide(0, Spot { x, y })
  expect door.slide(0, Spot { x: 56, y: 14 }) and door.slide(0, Spot { x: 624, y: 710 })
}

test "a sheet that's taken down takes its magnet with it" {
  var door = note_and_photo()
  door.take_down(0)
  expect door.pins.map(pin => pin.magnet) == [1]
  expect not door.slide(0, Spot { x: 100, y: 100 })
}
