// Facts about lists of pins, for the proofs about a night's slides.
import ./door { are_apart, is_clear_of, without }
import ./pin { Pin }

spec fn are_clear_of(ahead: [Pin], behind: [Pin]) -> Bool {
  every front in ahead {
    every back in behind { is_clear_of(front, back) }
  }
}

pub proof fn halves_are_apart(behind: [Pin], ahead: [Pin]) {
  require are_apart(behind + ahead)
  claim are_apart(behind) and are_apart(ahead) and are_clear_of(ahead, behind)
}

pub proof fn joined_are_apart(behind: [Pin], ahead: [Pin]) {
  require are_apart(behind) and are_apart(ahead) and are_clear_of(ahead, behind)
  claim are_apart(behind + ahead)
}

pub proof fn filtered_are_apart(pins: [Pin], keep: fn(Pin) -> Bool) {
  require are_apart(pins)
  claim are_apart(pins.filter(keep))

  last = pins.last() else return
  rest = pins[..pins.size - 1]
  filtered_are_apart(rest, keep)
  joined_are_apart(rest.filter(keep), [last])
}

pub proof fn one_pin_goes_with_its_magnet(pins: [Pin], magnet: Int) {
  require are_apart(pins)
  claim without(pins, magnet).size
    == pins.size - if any pin in pins { pin.magnet == magnet } { 1 } else { 0 }

  if pins.size > 0 { one_pin_goes_with_its_magnet(pins[..pins.size - 1], magnet) }
}

pub proof fn without_shrinks_by_the_count(pins: [Pin], magnet: Int) {
  claim without(pins, magnet).size == pins.size - pins.count(pin => pin.magnet == magnet)

  if pins.size > 0 { without_shrinks_by_the_count(pins[..pins.size - 1], magnet) }
}

pub proof fn two_filters_are_one(
  pins: [Pin],
  first: fn(Pin) -> Bool,
  second: fn(Pin) -> Bool,
  both: fn(Pin) -> Bool,
) {
  require every pin in pins { both(pin) == (first(pin) and second(pin)) }
  claim pins.filter(first).filter(second) == pins.filter(both)

  if pins.size > 0 {
    two_filters_are_one(pins[..pins.size - 1], first, second, both)
  }
}
