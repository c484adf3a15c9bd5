// The door keeps the rule that every sheet stays under exactly one magnet until it's taken down.
import ./geometry { Spot }
import ./pin { Pin }
import ./sheets { Sheet }

// The pins are in order from the back to the front. A magnet's number is never used again.
pub type Door { pub readonly pins: List<Pin>, pub readonly next_magnet: Int }
  // A sheet may drape over an earlier magnet, but no magnet stands on an earlier sheet.
  claim every front in 0..@pins.size {
    every back in 0..front { not @pins[front].footprint().overlaps(@pins[back].outline()) }
  }
  claim every front in 0..@pins.size {
    every back in 0..front { @pins[front].magnet != @pins[back].magnet }
  }
  claim every pin in @pins { pin.is_within_door() and pin.magnet < @next_magnet }

// A magnet presses on a sheet if it touches it from the front. The only one that does is its own.
pub proof fn each_sheet_is_under_one_magnet(door: Door, sheet: Size, magnet: Size) {
  require sheet < door.pins.size and magnet < door.pins.size

  spec touches = door.pins[magnet].footprint().overlaps(door.pins[sheet].outline())
  claim (magnet >= sheet and touches) == (magnet == sheet)
}

pub fn Door.new() -> Door { Door { pins: [], next_magnet: 0 } }

pub fn Door.pin(self, magnet: Int) -> Pin? { @pins.first_where(pin => pin.magnet == magnet) }

pub fn Door.find(self, sheet: Sheet) -> Pin? { @pins.first_where(pin => pin.sheet == sheet) }

pub fn Door.front_pin_at(self, spot: Spot) -> Pin? {
  @pins.last_where(pin => pin.outline().has(spot))
}

// A magnet only grips bare steel.
pub fn Door.grips(self, pin: Pin) -> Bool {
  if not pin.is_within_door() { return false }
  footprint = pin.footprint()
  @pins.all(other => other.magnet == pin.magnet or not footprint.overlaps(other.outline()))
}

// The pin that `put_up` would add.
pub fn Door.new_pin(self, sheet: Sheet, at: Spot) -> Pin { Pin { magnet: @next_magnet, sheet, at } }

pub fn Door.put_up(edit self, sheet: Sheet, at: Spot) -> Bool {
  claim result == (old self).grips((old self).new_pin(sheet, at))
  claim if result { @pins == old @pins + [(old self).new_pin(sheet, at)] }
  claim if not result { identical(self, old self) }

  pin = @new_pin(sheet, at)
  if not @grips(pin) { return false }
  @pins.push(pin)
  @next_magnet += 1
  true
}

// The magnet takes its sheet along, and ends up in front of the rest.
pub fn Door.slide(edit self, magnet: Int, to: Spot) -> Bool {
  claim result
    == any pin in old @pins { pin.magnet == magnet and (old self).grips(pin.moved_to(to)) }
  claim if not result { identical(self, old self) }
  claim every pin in old @pins {
    if result and pin.magnet == magnet { @pins == without(old @pins, magnet) + [pin.moved_to(to)] }
  }

  position = @pins.find_where(pin => pin.magnet == magnet) else return false
  moved = @pins[position].moved_to(to)
  if not @grips(moved) { return false }
  _ = @pins.remove(position)
  prove @pins == without(old @pins, magnet)
  @pins.push(moved)
  true
}

// The door with these pins in place of its own, or none if they couldn't hang that way.
pub fn Door.rearranged(self, pins: [Pin]) -> Door? {
  spec are_on_the_door = every pin in pins { pin.is_within_door() and pin.magnet < @next_magnet }
  claim (result is not none) == (are_on_the_door and are_apart(pins))
  claim if result is some(door) { door.pins == pins and door.next_magnet == @next_magnet }

  for front, pin in pins {
    if not pin.is_within_door() or pin.magnet >= @next_magnet { return none }
    for back in pins[..front] {
      if back.magnet == pin.magnet or pin.footprint().overlaps(back.outline()) { return none }
    }
  }

  Door { pins, next_magnet: @next_magnet }
}

pub fn Door.take_down(edit self, magnet: Int) {
  claim @pins == without(old @pins, magnet)

  position = @pins.find_where(pin => pin.magnet == magnet) else return
  _ = @pins.remove(position)
}

// The other sheets keep their order from back to front.
pub spec fn without(pins: [Pin], magnet: Int) -> [Pin] { pins.filter(pin => pin.magnet != magnet) }

// Each has its own magnet, which stands on none of the sheets behind it.
pub spec fn are_apart(pins: [Pin]) -> Bool {
  every front in 0..pins.size {
    every back in 0..front { is_clear_of(pins[front], pins[back]) }
  }
}

pub spec fn is_clear_of(front: Pin, back: Pin) -> Bool {
  front.magnet != back.magnet and not front.footprint().overlaps(back.outline())
}

// Everything on `before` is just as it was, and whatever has gone up in front has a new magnet.
pub spec fn only_adds(before: Door, after: Door) -> Bool {
  after.pins.starts_with(before.pins)
    and after.next_magnet >= before.next_magnet
    and every pin in after.pins { before.pins.has(pin) or pin.magnet >= before.next_magnet }
}
