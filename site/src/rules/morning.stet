// The family comes to the door one at a time, tallest first. What one of them takes down is gone
// for the next, and whatever it was covering can then be read.
import ./door { Door, without }
import ./family { Household, Reader }
import ./pin { Pin, door_height }
import ./reading { Errand, comes_first, has_nothing_to_do, is_fair, next_errand }

// An errand, and how things stood when the note was read. The comic is drawn from these alone.
pub type Visit {
  pub readonly door: Door,
  pub readonly household: Household,
  pub readonly errand: Errand,
}
  claim is_fair(@door, @household, @errand.reader, @errand)
  claim comes_first(@door, @household, @errand)

pub fn run_errands(edit door: Door, household: Household) -> List<Visit> {
  claim is_whole_morning(old door, household, result, door)
  claim door.next_magnet == old door.next_magnet
  claim terminates

  // These three follow from the first, but only a visit at a time. Week.live_through needs each of
  // them to prove a Day's claims about which sheets are still up.
  claim keeps_the_rest(old door, door, result)
  claim clears_away(door, result)
  claim every pin in door.pins { (old door).pins.has(pin) }

  var visits = List<Visit>()
  readers = household.tallest_first()
  for reader in readers {
    invariant follows_on(old door, visits, door)

    while next_errand(door, household, reader) is some(errand) {
      invariant takes_turns(household, visits, door, household.band(reader).top)
      invariant keeps_the_rest(old door, door, visits)
      invariant clears_away(door, visits)
      decreases door.pins.size

      visits.push(Visit { door, household, errand })
      door.take_down(errand.note_pin.magnet)
      if errand.note.verb.takes_paper { door.take_down(errand.paper_pin.magnet) }
    }
  }

  visits
}

// What the family would do if the sun came up now.
pub fn forecast(take door: Door, household: Household) -> List<Errand> {
  run_errands(edit door, household).map(visit => visit.errand)
}

// The rest of this file states the rules of a morning for the claims above, apart from the code.

pub spec fn removes(errand: Errand, pin: Pin) -> Bool {
  pin.magnet == errand.note_pin.magnet
    or (errand.note.verb.takes_paper and pin.magnet == errand.paper_pin.magnet)
}

// A sheet stays just where it was, unless one of these errands removed it.
spec fn keeps_the_rest(before: Door, after: Door, visits: [Visit]) -> Bool {
  every pin in before.pins {
    after.pins.has(pin) or any visit in visits { removes(visit.errand, pin) }
  }
}

// Nothing that one of these errands removed is still up.
spec fn clears_away(door: Door, visits: [Visit]) -> Bool {
  every visit in visits {
    every pin in door.pins { not removes(visit.errand, pin) }
  }
}

// The sheets that are left after a visit, from back to front.
spec fn left_by(visit: Visit) -> [Pin] {
  errand = visit.errand
  rest = without(visit.door.pins, errand.note_pin.magnet)
  if errand.note.verb.takes_paper { without(rest, errand.paper_pin.magnet) } else { rest }
}

// The sheets that are up once the first `count` visits are over.
spec fn left_after(dawn: Door, visits: [Visit], count: Int) -> [Pin] {
  require 0 <= count <= visits.size

  if count == 0 { dawn.pins } else { left_by(visits[count - 1]) }
}

// Each errand is read from the door as the one before left it, and the last one leaves `noon`.
spec fn follows_on(dawn: Door, visits: [Visit], noon: Door) -> Bool {
  noon.pins == left_after(dawn, visits, visits.size)
    and every i in 0..visits.size { visits[i].door.pins == left_after(dawn, visits, i) }
}

// A turn is named by the top of its reader's band, so the turns go down the door. This is whose it
// is once the first `count` visits are over, unless they find nothing more to do.
spec fn turn_after(household: Household, visits: [Visit], count: Int) -> Int {
  require 0 <= count <= visits.size

  if count == 0 { 0 } else { household.band(visits[count - 1].errand.reader).top }
}

// The turn only passes down the family, and only from people who have nothing left to do.
spec fn passes(door: Door, household: Household, from: Int, to: Int) -> Bool {
  from <= to and every reader: Reader {
    if from <= household.band(reader).top < to { has_nothing_to_do(door, household, reader) }
  }
}

// Those whose bands begin above `height` have had their turns, and have left the door as it is now.
spec fn takes_turns(household: Household, visits: [Visit], now: Door, height: Int) -> Bool {
  passes(now, household, turn_after(household, visits, visits.size), height)
    and every i in 0..visits.size {
      turn = household.band(visits[i].errand.reader).top
      visits[i].household == household
        and passes(visits[i].door, household, turn_after(household, visits, i), turn)
    }
}

// With Visit's claims, this leaves just one way for a morning to go.
pub spec fn is_whole_morning(
  dawn: Door,
  household: Household,
  visits: [Visit],
  noon: Door,
) -> Bool {
  follows_on(dawn, visits, noon) and takes_turns(household, visits, noon, door_height)
}
