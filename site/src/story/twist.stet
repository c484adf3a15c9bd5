// The ways that the week can go, and the rules that each has on each day.
import json { Json }
import ../rules/family { Household, Reader }
import ../rules/night { Surface }

pub table Weekday | title: Str {
  monday          | "Monday"
  tuesday         | "Tuesday"
  wednesday       | "Wednesday"
  thursday        | "Thursday"
  friday          | "Friday"
  saturday        | "Saturday"
  sunday          | "Sunday"
}

pub table Twist | title: Str         | surface: Surface | sentence: Str {
  ordinary      | "An ordinary week" | :dull            | "Everyone is home, and three magnets creep each night."
  mom_away      | "Mom's away"       | :dull            | "Mom is gone from Tuesday to Friday, and reads nothing until Saturday."
  step_stool    | "The step stool"   | :dull            | "Pip is up on a stool, reading before Mom, and nobody sees the bottom of the door."
  fresh_wax     | "Fresh wax"        | :waxed           | "Only two magnets creep each night, but they slide much further."
}

Twist is Json

pub fn Twist.heading(self) -> Text { "Week {Int(self) + 1}: {@title}" }

// This is for that day's morning, and for the night that leads to it.
pub table household_on(twist: Twist, weekday: Weekday) -> Household {
  :step_stool | _ => :pip_on_stool
  :mom_away   | :tuesday or :wednesday or :thursday or :friday => :mom_away
  _           | _ => :usual
}

// The claims on a week use the tables above, so this checks them against the twists' own words.
pub proof fn each_twist_has_just_its_own_rule(twist: Twist, weekday: Weekday) {
  spec household = household_on(twist, weekday)
  claim every reader: Reader {
    household.is_home(reader)
      != (twist == :mom_away and reader == :mom and weekday is not :monday | :saturday | :sunday)
  }

  claim every reader: Reader {
    household.is_on_stool(reader) == (twist == :step_stool and reader == :pip)
  }

  claim (twist.surface == :waxed) == (twist == :fresh_wax)
}
