// The game that's showing, and the player's moves in it.
import ./eyes
import ./hand
import ./playback
import ./rules/door { Door }
import ./rules/night { Night, Slide, Surface }
import ./save
import ./story/play { Play }
import ./story/twist { Twist, household_on }
import ./story/week { Week }

pub live twist = save.progress.showing
live play = save.progress.play(@twist)

// This is separate so that a slide tonight doesn't replay the whole week.
live nights = @play.nights

pub live this_week = Week.after(@twist, @nights)
pub live tonight = Night.after(@this_week.door, @twist.surface, @play.tonight)
pub live today = if @play.is_morning { @this_week.days.last() } else { none }
pub live scrapbook = save.progress.scrapbook

// This is for the morning that's showing, or else the one that's coming.
pub live household = household_on(@twist, @today?.weekday else @this_week.tomorrow() else :sunday)

// A drag or a playback mustn't outlast the door that it began on.
pub fn settle() {
  hand.clear()
  playback.skip()
}

fn change_play(make_change: pure fn(edit Play)) {
  save.change(game => game.change_play(make_change))
}

// A change can't read the page's state, so it's given the door at dusk and its surface.
fn change_tonight(make_change: pure fn(edit Play, Door, Surface)) {
  (dusk, surface) = (@tonight.dusk, @tonight.surface)
  change_play(play => make_change(edit play, dusk, surface))
}

pub fn preview(move: Slide) -> Night { @play.preview(move, @tonight.dusk, @tonight.surface) }

pub fn slide(move: Slide) {
  if not @tonight.allows(move) { return }
  change_tonight((play, dusk, surface) => play.add(move, dusk, surface))
}

pub fn put_back(magnet: Int) {
  change_tonight((play, dusk, surface) => play.put_back(magnet, dusk, surface))
}

pub fn undo() {
  settle()
  change_tonight((play, dusk, surface) => play.undo(dusk, surface))
}

pub fn end_night() {
  settle()
  if save.change(game => game.end_night()) { playback.play() }
}

pub fn end_day() {
  settle()
  change_play(play => play.is_morning = false)
}

pub fn return_to_night(number: Size) {
  settle()
  change_play(play => play.return_to_night(number))
}

pub fn start_over() {
  settle()
  save.change(game => game.start_over())
}

// The week comes back as it would after a reload, even if it's the one that's already showing.
pub fn choose(chosen: Twist) {
  settle()
  eyes.give_back()
  save.change(game => game.choose(chosen))
}
