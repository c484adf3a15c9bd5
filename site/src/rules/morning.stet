// The family comes to the door one at a time, tallest first. What one of them takes down is gone
// for the next, and whatever it was covering can then be read.
import ./door { Door }
import ./family { Reader }
import ./pin { Pin }
import ./reading { Errand, comes_first, is_fair, next_errand }

// An errand, and the door as it was when the note was read. The comic is drawn from these alone.
pub type Visit { pub readonly door: Door, pub readonly errand: Errand }
  claim is_fair(@door, @errand.reader, @errand)
  claim comes_first(@door, @errand)

spec fn removes(errand: Errand, pin: Pin) -> Bool {
  pin.magnet == errand.note_pin.magnet
    or (errand.note.verb.takes_paper and pin.magnet == errand.paper_pin.magnet)
}

// A sheet stays just where it was, unless one of these errands removed it.
spec fn keeps_the_rest(before: Door, after: Door, visits: [Visit]) -> Bool {
  every pin in before.pins {
    after.pins.has(pin) or any visit in visits { removes(visit.errand, pin) }
  }
}

pub fn run_errands(edit door: Door) -> List<Visit> {
  claim keeps_the_rest(old door, door, result)

  var visits = List<Visit>()
  for reader in Reader.all {
    invariant keeps_the_rest(old door, door, visits)

    while next_errand(door, reader) is some(errand) {
      visits.push(Visit { door, errand })
      door.take_down(errand.note_pin.magnet)
      if errand.note.verb.takes_paper { door.take_down(errand.paper_pin.magnet) }
    }
  }

  visits
}

// What the family would do if the sun came up now.
pub fn forecast(take door: Door) -> List<Errand> {
  run_errands(edit door).map(visit => visit.errand)
}
