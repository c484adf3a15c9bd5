// Each week's first door, and what arrives in its evenings. Saves name magnets by number, so none
// of this can change once it's been released.
import ../rules/family { Reader }
import ../rules/sheets { Note, Paper, Sheet, Verb }
import ./twist { Twist, Weekday }

// A paper goes up at someone's eye level, and a note goes up beside the paper that it's about.
pub type Arrival = paper(paper: Paper, reader: Reader, x: Int) | note(verb: Verb, about: Paper)

pub fn note_about(verb: Verb, paper: Paper) -> Sheet { :note(Note { verb, meant_for: paper }) }

// These are from the back to the front, each with the place of its magnet.
pub fn first_sheets(twist: Twist) -> List<(Sheet, Int, Int)> {
  match twist {
    :ordinary => [
      (:paper(:power_bill), 82, 40),
      (:paper(:slide_show), 244, 26),
      (note_about(:accept, :slide_show), 256, 158),
      (:paper(:plumber), 596, 44),
      (note_about(:call, :plumber), 462, 104),
      (:paper(:menu), 92, 280),
      (note_about(:toss, :menu), 226, 318),
      (:paper(:grandpa), 590, 308),
      (:paper(:dog), 120, 486),
      (:paper(:birthday), 372, 650),
      (:paper(:dragon), 450, 626),
      (note_about(:frame, :dragon), 604, 660),
    ]
  }
}

pub fn arrivals(twist: Twist, evening: Weekday) -> List<Arrival> {
  match twist {
    :ordinary => ordinary_arrivals(evening)
  }
}

fn ordinary_arrivals(evening: Weekday) -> List<Arrival> {
  match evening {
    :monday => [
      :paper(:dentist, :dad, 330), :paper(:kale, :mom, 110), :note(:pay, :power_bill),
      :note(:make, :kale), :note(:remember, :dog), :note(:call, :dentist),
    ]
    :tuesday => [
      :paper(:blower, :dad, 90), :paper(:volcano, :josie, 400), :note(:buy, :blower),
      :note(:pay, :plumber_bill), :note(:call, :dog), :note(:remember, :volcano),
    ]
    :wednesday => [
      :paper(:pirates, :pip, 600), :paper(:binoculars, :mom, 90), :note(:toss, :binoculars),
      :note(:accept, :pirates), :note(:make, :volcano), :note(:call, :gerald),
    ]
    :thursday => [
      :paper(:pony, :pip, 120), :note(:accept, :pony), :note(:remember, :dentist),
      :note(:invite, :gerald), :note(:buy, :menu),
    ]
    :friday => [
      :paper(:dragon, :pip, 120), :note(:make, :dragon), :note(:call, :magician),
      :note(:frame, :gerald), :note(:invite, :dentist),
    ]
    :saturday => [
      :paper(:menu, :mom, 110), :paper(:slide_show, :dad, 90), :note(:make, :menu),
      :note(:invite, :dog), :note(:toss, :dentist), :note(:remember, :slide_show),
      :note(:pay, :hay_bill),
    ]
    :sunday => []
  }
}
