// Each week's first door, and what arrives in its evenings. Saves name magnets by number, so none
// of this can change once it's been released.
import ../rules/family { Reader }
import ../rules/sheets { Note, Paper, Sheet, Verb }
import ./twist { Twist, Weekday }

// A paper goes up at someone's eye level, and a note goes up beside the paper that it's about.
pub type Arrival = paper(paper: Paper, reader: Reader, x: Int) | note(verb: Verb, about: Paper)

pub fn note_about(verb: Verb, paper: Paper) -> Sheet { :note(Note { verb, meant_for: paper }) }

// These are from the back to the front, each with the place of its magnet.
pub fn first_sheets(twist: Twist) -> List<(Sheet, Int, Int)> {
  match twist {
    :ordinary => [
      (:paper(:power_bill), 82, 40),
      (:paper(:slide_show), 244, 26),
      (note_about(:accept, :slide_show), 256, 158),
      (:paper(:plumber), 596, 44),
      (note_about(:call, :plumber), 462, 104),
      (:paper(:menu), 92, 280),
      (note_about(:toss, :menu), 226, 318),
      (:paper(:grandpa), 590, 308),
      (:paper(:dog), 120, 486),
      (:paper(:birthday), 372, 650),
      (:paper(:dragon), 450, 626),
      (note_about(:frame, :dragon), 604, 660),
    ]
    :mom_away => [
      (:paper(:slide_show), 90, 30),
      (note_about(:accept, :slide_show), 236, 44),
      (:paper(:blower), 596, 30),
      (:paper(:power_bill), 80, 220),
      (note_about(:call, :plumber), 410, 240),
      (:paper(:plumber), 600, 226),
      (:paper(:grandpa), 270, 410),
      (:paper(:birthday), 530, 490),
      (:paper(:volcano), 590, 456),
      (:paper(:dog), 90, 620),
      (note_about(:remember, :dog), 230, 660),
    ]
    :step_stool => [
      (:paper(:plumber), 90, 30),
      (note_about(:call, :plumber), 230, 44),
      (:paper(:menu), 596, 26),
      (note_about(:toss, :menu), 460, 40),
      (note_about(:pay, :power_bill), 84, 256),
      (:paper(:power_bill), 222, 204),
      (:paper(:grandpa), 590, 206),
      (:paper(:dog), 100, 440),
      (note_about(:remember, :dog), 240, 490),
      (:paper(:dragon), 110, 640),
      (note_about(:frame, :dragon), 266, 680),
      (:paper(:birthday), 560, 650),
    ]
    :fresh_wax => [
      (:paper(:plumber), 78, 26),
      (note_about(:call, :plumber), 214, 44),
      (:paper(:grandpa), 604, 30),
      (:paper(:kale), 78, 262),
      (note_about(:make, :kale), 214, 290),
      (:paper(:dog), 606, 400),
      (note_about(:remember, :dog), 470, 450),
      (:paper(:power_bill), 76, 650),
      (:paper(:birthday), 606, 662),
      (:paper(:pony), 510, 636),
      (note_about(:accept, :pony), 360, 690),
    ]
  }
}

pub fn arrivals(twist: Twist, evening: Weekday) -> List<Arrival> {
  match twist {
    :ordinary => ordinary_arrivals(evening)
    :mom_away => arrivals_without_mom(evening)
    :step_stool => arrivals_with_the_stool(evening)
    :fresh_wax => arrivals_on_wax(evening)
  }
}

fn ordinary_arrivals(evening: Weekday) -> List<Arrival> {
  match evening {
    :monday => [
      :paper(:dentist, :dad, 330), :paper(:kale, :mom, 110), :note(:pay, :power_bill),
      :note(:make, :kale), :note(:remember, :dog), :note(:call, :dentist),
    ]
    :tuesday => [
      :paper(:blower, :dad, 90), :paper(:volcano, :josie, 400), :note(:buy, :blower),
      :note(:pay, :plumber_bill), :note(:call, :dog), :note(:remember, :volcano),
    ]
    :wednesday => [
      :paper(:pirates, :pip, 600), :paper(:binoculars, :mom, 90), :note(:toss, :binoculars),
      :note(:accept, :pirates), :note(:make, :volcano), :note(:call, :gerald),
    ]
    :thursday => [
      :paper(:pony, :pip, 120), :note(:accept, :pony), :note(:remember, :dentist),
      :note(:invite, :gerald), :note(:buy, :menu),
    ]
    :friday => [
      :paper(:dragon, :pip, 120), :note(:make, :dragon), :note(:call, :magician),
      :note(:frame, :gerald), :note(:invite, :dentist),
    ]
    :saturday => [
      :paper(:menu, :mom, 110), :paper(:slide_show, :dad, 90), :note(:make, :menu),
      :note(:invite, :dog), :note(:toss, :dentist), :note(:remember, :slide_show),
      :note(:pay, :hay_bill),
    ]
    :sunday => []
  }
}

// What's left at Mom's height waits for Saturday, unless it creeps up to Dad or down to Josie.
fn arrivals_without_mom(evening: Weekday) -> List<Arrival> {
  match evening {
    :monday => [
      :paper(:kale, :mom, 330), :paper(:dentist, :dad, 330), :note(:pay, :power_bill),
      :note(:make, :kale), :note(:call, :dentist), :note(:call, :dog),
    ]
    :tuesday => [
      :paper(:pirates, :pip, 600), :note(:accept, :pirates), :note(:remember, :volcano),
      :note(:buy, :blower), :note(:call, :gerald),
    ]
    :wednesday => [
      :paper(:binoculars, :josie, 90), :note(:buy, :binoculars), :note(:make, :volcano),
      :note(:remember, :dentist), :note(:call, :magician),
    ]
    :thursday => [
      :paper(:pony, :pip, 330), :paper(:menu, :dad, 590), :note(:accept, :pony),
      :note(:make, :menu), :note(:invite, :gerald),
    ]
    :friday => [
      :paper(:dragon, :pip, 330), :note(:frame, :dragon), :note(:invite, :dentist),
      :note(:pay, :plumber_bill), :note(:call, :gerald),
    ]
    :saturday => [
      :paper(:slide_show, :dad, 590), :note(:remember, :slide_show), :note(:invite, :dog),
      :note(:toss, :dentist),
    ]
    :sunday => []
  }
}

// Pip gets first to much that was meant for Mom, so she has to be reached from below.
fn arrivals_with_the_stool(evening: Weekday) -> List<Arrival> {
  match evening {
    :monday => [
      :paper(:slide_show, :dad, 590), :paper(:kale, :mom, 400), :paper(:volcano, :josie, 590),
      :note(:accept, :slide_show), :note(:make, :kale), :note(:call, :dog),
      :note(:remember, :volcano),
    ]
    :tuesday => [
      :paper(:dentist, :pip, 400), :paper(:blower, :dad, 400), :note(:call, :dentist),
      :note(:buy, :blower), :note(:pay, :plumber_bill), :note(:make, :volcano),
    ]
    :wednesday => [
      :paper(:binoculars, :pip, 90), :paper(:pirates, :josie, 400), :note(:buy, :binoculars),
      :note(:accept, :pirates), :note(:call, :gerald), :note(:remember, :dentist),
    ]
    :thursday => [
      :paper(:pony, :pip, 400), :note(:accept, :pony), :note(:invite, :gerald),
      :note(:call, :magician), :note(:pay, :final_notice),
    ]
    :friday => [
      :paper(:menu, :mom, 400), :note(:make, :menu), :note(:invite, :dog), :note(:frame, :gerald),
      :note(:call, :dentist),
    ]
    :saturday => [
      :paper(:slide_show, :dad, 590), :note(:remember, :slide_show), :note(:invite, :magician),
      :note(:toss, :dentist), :note(:buy, :dog),
    ]
    :sunday => []
  }
}

// What Sunday needs is out at the edges of the door, so it takes long slides to bring it together.
fn arrivals_on_wax(evening: Weekday) -> List<Arrival> {
  match evening {
    :monday => [
      :paper(:slide_show, :mom, 590), :paper(:dentist, :josie, 90), :note(:accept, :slide_show),
      :note(:call, :dentist), :note(:call, :dog), :note(:pay, :power_bill),
    ]
    :tuesday => [
      :paper(:volcano, :josie, 330), :paper(:blower, :dad, 400), :note(:remember, :volcano),
      :note(:make, :volcano), :note(:buy, :blower), :note(:call, :gerald),
    ]
    :wednesday => [
      :paper(:binoculars, :pip, 590), :paper(:pirates, :pip, 330), :note(:buy, :binoculars),
      :note(:accept, :pirates), :note(:pay, :plumber_bill), :note(:remember, :dentist),
    ]
    :thursday => [
      :paper(:dragon, :josie, 330), :note(:make, :dragon), :note(:invite, :gerald),
      :note(:call, :magician), :note(:buy, :menu),
    ]
    :friday => [
      :paper(:menu, :mom, 90), :note(:make, :menu), :note(:invite, :dentist),
      :note(:frame, :gerald), :note(:call, :dog),
    ]
    :saturday => [
      :paper(:slide_show, :dad, 330), :note(:remember, :slide_show), :note(:invite, :dog),
      :note(:toss, :dentist), :note(:pay, :magician),
    ]
    :sunday => []
  }
}
