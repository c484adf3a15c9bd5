import ../story/schedule { first_door }
import ./helpers { door_with, note, slide, summary }
import ./morning { forecast }

fn four_notes() -> Door {
  door_with([
    (note(:call), 100, 20), (note(:pay), 220, 20), (note(:buy), 340, 20), (note(:toss), 460, 20),
  ])
}

test "a fourth magnet stays put, but the first three can be adjusted" {
  var night =
    Night.after(four_notes(), :dull, [slide(0, 100, 60), slide(1, 220, 60), slide(2, 340, 60)])
  expect night.magnets_left() == 0
  expect not night.slide(slide(3, 460, 60))
  expect night.slide(slide(0, 100, 120))
}

test "reach is measured from where the magnet was at dusk" {
  var night = Night(four_notes(), :dull)
  expect night.slide(slide(0, 220, 180))
  expect not night.slide(slide(0, 220, 181))
  expect night.magnets_left() == 2
}

test "a slide that's refused costs nothing" {
  night = Night.after(four_notes(), :dull, [
    slide(0, 220, 40), slide(9, 100, 100), slide(1, Int.max_value(), 0),
  ])
  expect night == Night(four_notes(), :dull)
}

test "on wax, a third magnet stays put, and the first two reach 300" {
  var night = Night(four_notes(), :waxed)
  expect night.magnets_left() == 2
  expect not night.slide(slide(0, 280, 261)) and night.slide(slide(0, 280, 260))
  expect night.slide(slide(1, 220, 60)) and night.magnets_left() == 0
  expect not night.slide(slide(2, 340, 60))
  expect night.slide(slide(1, 220, 100))
}

test "on wax, “Call him” reaches Josie, and the second magnet is the last" {
  var night = Night(first_door(:ordinary), :waxed)
  expect not night.slide(slide(4, 462, 405)) and night.slide(slide(4, 462, 404))
  expect forecast(night.door, :usual).map(summary).has("josie call grandpa")
  expect night.slide(slide(8, 120, 560)) and night.magnets_left() == 0
  expect not night.can_move(0) and night.slide(slide(8, 120, 600))
}

fn places(night: Night) -> List<(Int, Int, Int)> {
  night.door.pins.map(pin => (pin.magnet, pin.at.x, pin.at.y))
}

test "a slide onto a sheet counts once that sheet has left, so two can have changed places" {
  slides = [slide(1, 340, 20), slide(2, 220, 20)]
  Replay { night, played } = replay(four_notes(), :dull, slides)
  expect places(night) == [(0, 100, 20), (3, 460, 20), (1, 340, 20), (2, 220, 20)]
  expect night.magnets_left() == 1 and played == slides
  expect replay(four_notes(), :dull, slides[..1])
    == Replay { night: Night(four_notes(), :dull), played: [] }
}

test "after two sheets have changed places, a slide that breaks a rule is still skipped" {
  swap = [slide(1, 340, 20), slide(2, 220, 20)]
  broken = each(
    slide(2, 340, 321),
    slide(2, 220, 13),
    slide(2, 460, 60),
    slide(2, 340, 60),
    slide(0, 100, 200),
    slide(9, 600, 600),
    slide(2, Int.max_value(), 0),
  )
  expect replay(four_notes(), :waxed, swap + [broken]) == replay(four_notes(), :waxed, swap)
}
