// What a person can read on the door, and which paper they take each note to mean.
import ./door { Door }
import ./family { Household, Reader }
import ./pin { Pin }
import ./sheets { Note, Paper, Verb, makes_sense }

// Only this file can make an Errand, so nobody acts except by the rules here.
pub type Errand {
  pub readonly reader: Reader,
  pub readonly note: Note,
  pub readonly paper: Paper,
  pub readonly note_pin: Pin,
  pub readonly paper_pin: Pin,
}
  claim @note_pin.sheet == :note(@note) and @paper_pin.sheet == :paper(@paper)
  claim makes_sense(@note.verb, @paper)

// The paper that the note was written about, if it was taken to mean another.
pub fn Errand.mix_up(self) -> Paper? {
  if @note.meant_for == @paper { none } else { @note.meant_for }
}

// Writing is covered as soon as any part of it is.
pub fn is_covered(door: Door, position: Size) -> Bool {
  require position < door.pins.size

  writing = door.pins[position].writing()
  for front in position + 1..door.pins.size {
    if door.pins[front].outline().overlaps(writing) { return true }
  }

  false
}

pub fn can_read(door: Door, household: Household, reader: Reader, position: Size) -> Bool {
  require position < door.pins.size
  claim result == is_legible(door, household, reader, position)

  household.sees(reader, door.pins[position].writing()) and not is_covered(door, position)
}

fn nearest_paper(door: Door, household: Household, reader: Reader, verb: Verb, note: Pin) -> Size? {
  proved require door.pins.has(note)
  claim is_nearest_among(door, household, reader, verb, note, result, door.pins.size)

  var nearest: Size? = none
  for position, pin in door.pins {
    invariant is_nearest_among(door, household, reader, verb, note, nearest, position)

    :paper(paper) = pin.sheet else continue
    if not makes_sense(verb, paper) or not can_read(door, household, reader, position) { continue }

    // A tie goes to the paper that's further to the front.
    if nearest is some(rival)
        and note.squared_distance(door.pins[rival]) < note.squared_distance(pin) {
      continue
    }

    nearest = position
  }

  nearest
}

fn errand_for(door: Door, household: Household, reader: Reader, position: Size) -> Errand? {
  require position < door.pins.size
  claim if result is some(errand) { is_fair(door, household, reader, errand) }
  claim if result is some(errand) { errand.note_pin == door.pins[position] }
  claim (result is none) == not is_actionable(door, household, reader, position)

  note_pin = door.pins[position]
  :note(note) = note_pin.sheet else return none
  if not can_read(door, household, reader, position) { return none }
  paper_pin = door.pins[try nearest_paper(door, household, reader, note.verb, note_pin)]
  :paper(paper) = paper_pin.sheet else panic("only a paper can be the nearest")
  Errand { reader, note, paper, note_pin, paper_pin }
}

// Whether anyone could act on this sheet, if they came to the door as it stands.
pub fn could_be_acted_on(door: Door, household: Household, position: Size) -> Bool {
  require position < door.pins.size
  claim result == any reader: Reader { is_actionable(door, household, reader, position) }

  Reader.all.any(reader => errand_for(door, household, reader, position) is not none)
}

// A person starts with the highest note that they can act on. Of two that are equally high, that's
// the one further back, which has been there longer.
pub fn next_errand(door: Door, household: Household, reader: Reader) -> Errand? {
  claim if result is some(errand) { is_fair(door, household, reader, errand) }
  claim if result is some(errand) { comes_first(door, household, errand) }
  claim (result is none) == has_nothing_to_do(door, household, reader)

  var highest: Errand? = none
  for position in 0..door.pins.size {
    invariant if highest is some(first) { is_first_among(door, household, first, position) }

    errand = errand_for(door, household, reader, position) else continue
    if highest is some(other) and other.note_pin.at.y <= errand.note_pin.at.y { continue }
    highest = errand
  }

  highest
}

// The rest of this file states the brief's rules for the claims above, apart from the code.

spec fn is_legible(door: Door, household: Household, reader: Reader, position: Int) -> Bool {
  require 0 <= position < door.pins.size

  writing = door.pins[position].writing()
  is_clear = every front in position + 1..door.pins.size {
    not door.pins[front].outline().overlaps(writing)
  }

  band = household.band(reader)
  is_clear
    and household.is_home(reader)
    and writing.top >= band.top
    and writing.bottom <= band.bottom
}

spec fn is_candidate(
  door: Door,
  household: Household,
  reader: Reader,
  verb: Verb,
  position: Int,
) -> Bool {
  require 0 <= position < door.pins.size

  door.pins[position].sheet is :paper(paper)
    and makes_sense(verb, paper)
    and is_legible(door, household, reader, position)
}

spec fn is_actionable(door: Door, household: Household, reader: Reader, position: Int) -> Bool {
  require 0 <= position < door.pins.size

  door.pins[position].sheet is :note(note)
    and is_legible(door, household, reader, position)
    and any paper in 0..door.pins.size { is_candidate(door, household, reader, note.verb, paper) }
}

pub spec fn has_nothing_to_do(door: Door, household: Household, reader: Reader) -> Bool {
  every note in 0..door.pins.size { not is_actionable(door, household, reader, note) }
}

// Whether `choice` is the right answer when only the first `count` sheets are considered.
spec fn is_nearest_among(
  door: Door,
  household: Household,
  reader: Reader,
  verb: Verb,
  note: Pin,
  choice: Size?,
  count: Int,
) -> Bool {
  require 0 <= count <= door.pins.size

  chosen = choice
    else return every other in 0..count { not is_candidate(door, household, reader, verb, other) }
  if chosen >= count or not is_candidate(door, household, reader, verb, chosen) { return false }
  every other in 0..count {
    if is_candidate(door, household, reader, verb, other) {
      distance = note.squared_distance(door.pins[chosen])
      rival = note.squared_distance(door.pins[other])
      distance < rival or (distance == rival and chosen >= other)
    }
  }
}

// The reader can see both the note and the paper. No paper that would do is nearer, and none that's
// just as near is further to the front.
pub spec fn is_fair(door: Door, household: Household, reader: Reader, errand: Errand) -> Bool {
  (note, paper) = (errand.note_pin, errand.paper_pin)
  sees_note = any i in 0..door.pins.size {
    door.pins[i] == note and is_legible(door, household, reader, i)
  }

  sees_paper = any i in 0..door.pins.size {
    door.pins[i] == paper and is_legible(door, household, reader, i)
  }

  is_nearest = every other in 0..door.pins.size {
    if is_candidate(door, household, reader, errand.note.verb, other) {
      note.squared_distance(paper) <= note.squared_distance(door.pins[other])
    }
  }

  wins_ties = any i in 0..door.pins.size {
    door.pins[i] == paper and every front in i + 1..door.pins.size {
      if is_candidate(door, household, reader, errand.note.verb, front) {
        note.squared_distance(paper) != note.squared_distance(door.pins[front])
      }
    }
  }

  errand.reader == reader and sees_note and sees_paper and is_nearest and wins_ties
}

// Whether the errand's note is the one to start with, of the first `count` sheets.
spec fn is_first_among(door: Door, household: Household, errand: Errand, count: Int) -> Bool {
  require 0 <= count <= door.pins.size

  height = errand.note_pin.at.y
  any chosen in 0..count {
    door.pins[chosen] == errand.note_pin and every other in 0..count {
      if is_actionable(door, household, errand.reader, other) {
        height < door.pins[other].at.y or (height == door.pins[other].at.y and chosen <= other)
      }
    }
  }
}

// No note that the reader could act on is higher, and none that's just as high is further back.
pub spec fn comes_first(door: Door, household: Household, errand: Errand) -> Bool {
  is_first_among(door, household, errand, door.pins.size)
}
