// The game in progress, which is kept in the browser and shared by its tabs.
import storage
import ./hand
import ./playback
import ./rules/night { Night, Slide }
import ./story/progress { Progress }
import ./story/week { Week }

live saved = storage.slot("refrigerator-door", Progress {}, on.outside_change: settle())

// This is separate so that a slide tonight doesn't replay the whole week.
live nights = @saved.value.nights

pub live this_week = Week.after(@nights)
pub live tonight = Night.after(@this_week.door, @saved.value.tonight)
pub live today = if @saved.value.is_morning { @this_week.days.last() } else { none }
pub live scrapbook = @saved.value.scrapbook

// A drag or a playback mustn't outlast the door that it began on.
fn settle() {
  hand.clear()
  playback.skip()
}

pub fn preview(move: Slide) -> Night { @saved.value.preview(move, @tonight.dusk) }

pub fn slide(move: Slide) {
  if not @tonight.allows(move) { return }
  dusk = @tonight.dusk
  @saved.change(game => game.add(move, dusk))
}

pub fn undo() {
  settle()
  @saved.change(game => game.undo())
}

pub fn end_night() {
  settle()
  @saved.change(game => game.end_night())
  playback.play()
}

pub fn end_day() {
  settle()
  @saved.change(game => game.is_morning = false)
}

pub fn return_to_night(number: Size) {
  settle()
  @saved.change(game => game.return_to_night(number))
}

pub fn start_over() {
  settle()
  @saved.change(game => game.start_over())
}
