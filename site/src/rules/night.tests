import ./helpers { door_with, note, slide }

fn four_notes() -> Door {
  door_with([
    (note(:call), 100, 20), (note(:pay), 220, 20), (note(:buy), 340, 20), (note(:toss), 460, 20),
  ])
}

test "a fourth magnet stays put, but the first three can be adjusted" {
  var night =
    Night.after(four_notes(), :dull, [slide(0, 100, 60), slide(1, 220, 60), slide(2, 340, 60)])
  expect night.magnets_left() == 0
  expect not night.slide(slide(3, 460, 60))
  expect night.slide(slide(0, 100, 120))
}

test "reach is measured from where the magnet was at dusk" {
  var night = Night(four_notes(), :dull)
  expect night.slide(slide(0, 220, 180))
  expect not night.slide(slide(0, 220, 181))
  expect night.magnets_left() == 2
}

test "a slide that's refused costs nothing" {
  night = Night.after(four_notes(), :dull, [
    slide(0, 220, 40), slide(9, 100, 100), slide(1, Int.max_value(), 0),
  ])
  expect night == Night(four_notes(), :dull)
}

test "on wax, a third magnet stays put, and the first two reach 300" {
  var night = Night(four_notes(), :waxed)
  expect night.magnets_left() == 2
  expect not night.slide(slide(0, 280, 261)) and night.slide(slide(0, 280, 260))
  expect night.slide(slide(1, 220, 60)) and night.magnets_left() == 0
  expect not night.slide(slide(2, 340, 60))
  expect night.slide(slide(1, 220, 100))
}
