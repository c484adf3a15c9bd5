// The game in progress.
import ./rules/night { Night, Slide }
import ./story/progress { Progress }
import ./story/week { Week }

var saved = Progress {}
live nights = @saved.nights

pub live this_week = Week.after(@nights)
pub live tonight = Night.after(@this_week.door, @saved.tonight)
pub live today = if @saved.is_morning { @this_week.days.last() } else { none }

pub fn slide(move: Slide) {
  if @tonight.allows(move) { @saved.add(move) }
}

pub fn undo() { @saved.undo() }

pub fn end_night() { @saved.end_night() }

pub fn end_day() { @saved.is_morning = false }

pub fn start_over() { @saved = Progress {} }
