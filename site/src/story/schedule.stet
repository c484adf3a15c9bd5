// What the family puts on the door in the ordinary course of the week.
import ../rules/clutter { stick_up }
import ../rules/door { Door, only_adds }
import ../rules/family { Household, Reader }
import ../rules/geometry { Spot }
import ../rules/pin { door_width }
import ../rules/sheets { Note, Paper, Sheet, Verb }

pub table Weekday | title: Str {
  monday          | "Monday"
  tuesday         | "Tuesday"
  wednesday       | "Wednesday"
  thursday        | "Thursday"
  friday          | "Friday"
  saturday        | "Saturday"
  sunday          | "Sunday"
}

// A paper goes up at someone's eye level, and a note goes up beside the paper that it's about.
type Arrival = paper(paper: Paper, reader: Reader, x: Int) | note(verb: Verb, about: Paper)

fn note_about(verb: Verb, paper: Paper) -> Sheet { :note(Note { verb, meant_for: paper }) }

pub fn first_door() -> Door {
  sheets: List<(Sheet, Int, Int)> = [
    (:paper(:power_bill), 82, 40),
    (:paper(:slide_show), 244, 26),
    (note_about(:accept, :slide_show), 256, 158),
    (:paper(:plumber), 596, 44),
    (note_about(:call, :plumber), 462, 104),
    (:paper(:menu), 92, 280),
    (note_about(:toss, :menu), 226, 318),
    (:paper(:grandpa), 590, 308),
    (:paper(:dog), 120, 486),
    (:paper(:birthday), 372, 650),
    (:paper(:dragon), 450, 626),
    (note_about(:frame, :dragon), 604, 660),
  ]
  var door = Door()
  for (sheet, x, y) in sheets {
    if not door.put_up(sheet, Spot { x, y }) { panic("a magnet on the first door doesn't grip") }
  }

  door
}

fn arrivals(evening: Weekday) -> List<Arrival> {
  match evening {
    :monday => [
      :paper(:dentist, :dad, 330), :paper(:kale, :mom, 110), :note(:pay, :power_bill),
      :note(:make, :kale), :note(:remember, :dog), :note(:call, :dentist),
    ]
    :tuesday => [
      :paper(:blower, :dad, 90), :paper(:volcano, :josie, 400), :note(:buy, :blower),
      :note(:pay, :plumber_bill), :note(:call, :dog), :note(:remember, :volcano),
    ]
    :wednesday => [
      :paper(:pirates, :pip, 600), :paper(:binoculars, :mom, 90), :note(:toss, :binoculars),
      :note(:accept, :pirates), :note(:make, :volcano), :note(:call, :gerald),
    ]
    :thursday => [
      :paper(:pony, :pip, 120), :note(:accept, :pony), :note(:remember, :dentist),
      :note(:invite, :gerald), :note(:buy, :menu),
    ]
    :friday => [
      :paper(:dragon, :pip, 120), :note(:make, :dragon), :note(:call, :magician),
      :note(:frame, :gerald), :note(:invite, :dentist),
    ]
    :saturday => [
      :paper(:menu, :mom, 110), :paper(:slide_show, :dad, 90), :note(:make, :menu),
      :note(:invite, :dog), :note(:toss, :dentist), :note(:remember, :slide_show),
      :note(:pay, :hay_bill),
    ]
    :sunday => []
  }
}

pub fn add_arrivals(edit door: Door, household: Household, evening: Weekday) {
  claim only_adds(old door, door)

  for arrival in arrivals(evening) {
    match arrival {
      :paper(paper, reader, x) => add_paper(edit door, household, paper, reader, x)
      :note(verb, about) => add_note(edit door, household, verb, about)
    }
  }
}

// The door never has two copies of a paper.
pub fn add_paper(edit door: Door, household: Household, paper: Paper, reader: Reader, x: Int) {
  if door.find(:paper(paper)) is none {
    stick_up(edit door, :paper(paper), eye_level(household, reader, x), household, reader)
  }
}

// If its paper has gone, the note gets written anyway, and left where Mom will see it.
fn add_note(edit door: Door, household: Household, verb: Verb, about: Paper) {
  if door.find(:paper(about)) is some(pin) {
    stick_up(
      edit door,
      note_about(verb, about),
      pin.center(),
      household,
      household.first_to_see(pin.writing()) else :mom,
    )
  } else {
    stick_up(
      edit door,
      :note(Note { verb }),
      eye_level(household, :mom, door_width / 2),
      household,
      :mom,
    )
  }
}

fn eye_level(household: Household, reader: Reader, x: Int) -> Spot {
  Spot { x, y: household.band(reader).middle() }
}
