// The ways that the week can go, and the rules that each has on each day.
import ../rules/family { Household }
import ../rules/night { Surface }

pub table Weekday | title: Str {
  monday          | "Monday"
  tuesday         | "Tuesday"
  wednesday       | "Wednesday"
  thursday        | "Thursday"
  friday          | "Friday"
  saturday        | "Saturday"
  sunday          | "Sunday"
}

pub table Twist | title: Str         | surface: Surface | sentence: Str {
  ordinary      | "An ordinary week" | :dull            | "Everyone is home, and three magnets creep each night."
  mom_away | "Mom's away" | :dull | "Mom is gone from Tuesday to Friday, and reads nothing until Saturday."
  step_stool | "The step stool" | :dull | "Pip is up on a stool, reading before Mom, and nobody sees the bottom of the door."
}

// This is for that day's morning, and for the night that leads to it.
pub table household_on(twist: Twist, weekday: Weekday) -> Household {
  :step_stool | _ => :pip_on_stool
  :mom_away | :tuesday or :wednesday or :thursday or :friday => :mom_away
  _ | _ => :usual
}
