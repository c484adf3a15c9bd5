import ./helpers { door_with, note, slide }

fn four_notes() -> Door {
  door_with([
    (note(:call), 100, 20), (note(:pay), 220, 20), (note(:buy), 340, 20), (note(:toss), 460, 20),
  ])
}

test "a fourth magnet stays put, but the first three can be adjusted" {
  var night = Night.after(four_notes(), [slide(0, 100, 60), slide(1, 220, 60), slide(2, 340, 60)])
  expect night.magnets_left() == 0
  expect not night.slide(slide(3, 460, 60))
  expect night.slide(slide(0, 100, 120))
}

test "reach is measured from where the magnet was at dusk" {
  var night = Night(four_notes())
  expect night.slide(slide(0, 220, 180))
  expect not night.slide(slide(0, 220, 181))
  expect night.magnets_left() == 2
}

test "a slide that's refused costs nothing" {
  night =
    Night.after(four_notes(), [slide(0, 220, 40), slide(9, 100, 100), slide(1, Int.max_value(), 0)])
  expect night == Night(four_notes())
}
