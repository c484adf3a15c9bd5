// The game in progress, which is kept in the browser and shared by its tabs.
import json
import storage
import ./hand
import ./playback
import ./rules/night { Night, Slide }
import ./story/play { Play }
import ./story/progress { Progress }
import ./story/twist { Twist, household_on }
import ./story/week { Week }

const save_key = "refrigerator-door"

live saved = storage.slot(save_key, Progress {}, on.outside_change: take_in_another_save())

// The player has gone on from a save that can't be read, but the browser wouldn't replace it.
var has_gone_on = false

pub live warns_of_unread_save = @saved.is_unreadable and not @has_gone_on

pub live progress = @saved.value
pub live twist = @progress.showing
live play = @progress.play(@twist)

// This is separate so that a slide tonight doesn't replay the whole week.
live nights = @play.nights

pub live this_week = Week.after(@twist, @nights)
pub live tonight = Night.after(@this_week.door, @twist.surface, @play.tonight)
pub live today = if @play.is_morning { @this_week.days.last() } else { none }
pub live scrapbook = @saved.value.scrapbook

// This is for the morning that's showing, or else the one that's coming.
pub live household = household_on(@twist, @today?.weekday else @this_week.tomorrow() else :sunday)

// A drag or a playback mustn't outlast the door that it began on.
fn settle() {
  hand.clear()
  playback.skip()
}

fn take_in_another_save() {
  @has_gone_on = false
  settle()
}

// A tab that was frozen may have missed what another has saved. A press there was meant for a game
// that's gone, so it only brings the tab up to date, and this returns false.
fn change(make_change: pure fn(edit Progress)) -> ignorable Bool {
  (shown, was_unreadable) = (@saved.value, @saved.is_unreadable)

  // The slot keeps its value when it finds text that it can't read, so comparing would miss that.
  @saved.read_again()
  if @saved.is_unreadable and not was_unreadable { return false }

  was_current = @saved.change(game => {
    if game != shown { return false }
    make_change(edit game)
    true
  })

  if @saved.value != shown { @has_gone_on = @saved.is_unreadable }
  was_current
}

// This does what the slot would at the next change, since it won't save a game that's unchanged.
pub fn set_unread_save_aside() {
  @saved.read_again()
  if not @saved.is_unreadable { return }
  is_replaced = Storage.set(:local, "{save_key}.unread", Storage.get(:local, save_key))
    and Storage.set(:local, save_key, json.encode(@progress))
  @has_gone_on = not is_replaced
}

fn change_play(make_change: pure fn(edit Play)) { change(game => game.change_play(make_change)) }

pub fn preview(move: Slide) -> Night { @play.preview(move, @tonight.dusk, @tonight.surface) }

pub fn slide(move: Slide) {
  if not @tonight.allows(move) { return }
  (dusk, surface) = (@tonight.dusk, @tonight.surface)
  change_play(play => play.add(move, dusk, surface))
}

pub fn put_back(magnet: Int) {
  (dusk, surface) = (@tonight.dusk, @tonight.surface)
  change_play(play => play.put_back(magnet, dusk, surface))
}

pub fn undo() {
  settle()
  (dusk, surface) = (@tonight.dusk, @tonight.surface)
  change_play(play => play.undo(dusk, surface))
}

pub fn end_night() {
  settle()
  if change(game => game.end_night()) { playback.play() }
}

pub fn end_day() {
  settle()
  change_play(play => play.is_morning = false)
}

pub fn return_to_night(number: Size) {
  settle()
  change_play(play => play.return_to_night(number))
}

pub fn start_over() {
  settle()
  change(game => game.start_over())
}

pub fn choose(chosen: Twist) {
  settle()
  change(game => game.choose(chosen))
}
