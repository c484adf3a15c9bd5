// The game in progress, which is kept in the browser and shared by its tabs.
import storage
import ./hand
import ./playback
import ./rules/family { Household }
import ./rules/night { Night, Slide }
import ./story/progress { Progress }
import ./story/week { Week }

live saved = storage.slot("refrigerator-door", Progress {}, on.outside_change: settle())

// This is separate so that a slide tonight doesn't replay the whole week.
live nights = @saved.value.nights

pub live this_week = Week.after(:ordinary, @nights)
pub live tonight = Night.after(@this_week.door, :dull, @saved.value.tonight)
pub live today = if @saved.value.is_morning { @this_week.days.last() } else { none }
pub live household = Household.usual
pub live scrapbook = @saved.value.scrapbook

// A drag or a playback mustn't outlast the door that it began on.
fn settle() {
  hand.clear()
  playback.skip()
}

// A tab that was frozen may have missed what another has saved. A press there was meant for a game
// that's gone, so it only brings the tab up to date, and this returns false.
fn change(make_change: pure fn(edit Progress)) -> ignorable Bool {
  shown = @saved.value
  @saved.change(game => {
    if game != shown { return false }
    make_change(edit game)
    true
  })
}

pub fn preview(move: Slide) -> Night { @saved.value.preview(move, @tonight.dusk, @tonight.surface) }

pub fn slide(move: Slide) {
  if not @tonight.allows(move) { return }
  (dusk, surface) = (@tonight.dusk, @tonight.surface)
  change(game => game.add(move, dusk, surface))
}

pub fn undo() {
  settle()
  change(game => game.undo())
}

pub fn end_night() {
  settle()
  if change(game => game.end_night()) { playback.play() }
}

pub fn end_day() {
  settle()
  change(game => game.is_morning = false)
}

pub fn return_to_night(number: Size) {
  settle()
  change(game => game.return_to_night(number))
}

pub fn start_over() {
  settle()
  change(game => game.start_over())
}
