import ./helpers { door_with, note, slide }

// The photo spans 138 to 262 across, and 286 to 426 down.
fn beside_a_photo() -> Night {
  Night(door_with([(note(:call), 120, 350), (:paper(:dog), 200, 300)]), :dull)
}

test "a dragged magnet goes where it's wanted, or else as near as it can" {
  night = beside_a_photo()
  expect toward(night, 0, Spot { x: 101, y: 203 }) == slide(0, 101, 203)
  expect toward(night, 0, Spot { x: 120, y: 3000 }) == slide(0, 120, 550)
  expect toward(night, 0, Spot { x: 250, y: 350 }) == slide(0, 280, 350)
  expect toward(night, 0, Spot { x: -40, y: 350 }) == slide(0, 60, 350)
}

test "a nudge hops over a sheet, and stops at the edge of the door" {
  var night = beside_a_photo()
  expect nudge(night, 0, 0, -1) == slide(0, 120, 330)
  expect nudge(night, 0, 1, 0) == slide(0, 280, 350)
  expect night.slide(slide(0, 60, 350))
  expect nudge(night, 0, -1, 0) is none
}

test "the smallest step skirts a sheet sideways, hops it downward, and stops at the edge" {
  var night = beside_a_photo()
  expect inch(night, 0, 1, 0) == slide(0, 121, 350) and inch(night, 0, 0, -1) == slide(0, 120, 349)
  expect night.slide(slide(0, 124, 350))
  expect inch(night, 0, 1, 0) == slide(0, 125, 272)
  expect night.slide(slide(0, 125, 272))
  expect inch(night, 0, 0, 1) == slide(0, 125, 440)
  expect night.slide(slide(0, 56, 350))
  expect inch(night, 0, -1, 0) is none
}

test "on wax, a drag and both sizes of step all go as far as 300" {
  var night = Night(door_with([(note(:call), 120, 350)]), :waxed)
  expect toward(night, 0, Spot { x: 120, y: 3000 }) == slide(0, 120, 650)
  expect night.slide(slide(0, 400, 350)) and nudge(night, 0, 1, 0) == slide(0, 420, 350)
  expect night.slide(slide(0, 419, 350)) and inch(night, 0, 1, 0) == slide(0, 420, 350)
  expect night.slide(slide(0, 420, 350))
  expect nudge(night, 0, 1, 0) is none and inch(night, 0, 1, 0) is none
}
