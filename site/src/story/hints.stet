// What the page tells the player about each week's own door.
import ./party { Goal }
import ./twist { Twist }

pub table first_advice(twist: Twist) -> Str {
  :ordinary   => "Try dragging “Call him” down beside his photo,"
  :mom_away   => "Try dragging his photo up beside “Call him” while Mom's still here,"
  :step_stool => "Try dragging the electric bill down just out of Pip's view,"
  :fresh_wax  => "Try dragging “Call him” all the way across to his photo,"
}

pub fn hint(twist: Twist, goal: Goal) -> Text {
  if goal == :remembered {
    "The date starts out {hiding_place(twist)}. {goal.hint}"
  } else {
    goal.hint
  }
}

table hiding_place(twist: Twist) -> Str {
  :ordinary   => "behind the dragon, far too low"
  :mom_away   => "behind the science homework, too low for Mom or Dad"
  :step_stool => "at the bottom of the door, where nobody sees it"
  :fresh_wax  => "behind the pony, far too low"
}
