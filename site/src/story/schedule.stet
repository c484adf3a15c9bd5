// What the family puts on the door in the ordinary course of the week.
import ../rules/clutter { stick_up }
import ../rules/door { Door, only_adds }
import ../rules/family { Household, Reader }
import ../rules/geometry { Spot }
import ../rules/pin { door_width }
import ../rules/sheets { Note, Paper, Verb }
import ./plans { arrivals, first_sheets, note_about }
import ./twist { Twist, Weekday, household_on }

pub fn first_door(twist: Twist) -> Door {
  var door = Door()
  for (sheet, x, y) in first_sheets(twist) {
    if not door.put_up(sheet, Spot { x, y }) { panic("a magnet on the first door doesn't grip") }
  }

  door
}

pub fn add_arrivals(edit door: Door, twist: Twist, evening: Weekday) {
  claim only_adds(old door, door)

  household = household_on(twist, evening)
  for arrival in arrivals(twist, evening) {
    match arrival {
      :paper(paper, reader, x) => add_paper(edit door, household, paper, reader, x)
      :note(verb, about) => add_note(edit door, household, verb, about)
    }
  }
}

// The door never has two copies of a paper.
pub fn add_paper(edit door: Door, household: Household, paper: Paper, reader: Reader, x: Int) {
  if door.find(:paper(paper)) is none {
    stick_up(edit door, :paper(paper), eye_level(household, reader, x), household, reader)
  }
}

// If its paper has gone, the note gets written anyway, and left where Mom will see it.
fn add_note(edit door: Door, household: Household, verb: Verb, about: Paper) {
  if door.find(:paper(about)) is some(pin) {
    stick_up(
      edit door,
      note_about(verb, about),
      pin.center(),
      household,
      household.first_to_see(pin.writing()) else :mom,
    )
  } else {
    stick_up(
      edit door,
      :note(Note { verb }),
      eye_level(household, :mom, door_width / 2),
      household,
      :mom,
    )
  }
}

fn eye_level(household: Household, reader: Reader, x: Int) -> Spot {
  Spot { x, y: household.band(reader).middle() }
}
