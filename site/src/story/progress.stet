// All that has to be remembered about a game: each week's play and record, and the scrapbook.
import json { Json }
import ../rules/night { Slide }
import ./collection { ids_found_in }
import ./play { Play }
import ./record { Record }
import ./twist { Twist }
import ./week { Week }

pub data Progress {
  // These three are week 1's play, which stays where saves have always had it.
  nights: List<List<Slide>> = [],
  tonight: List<Slide> = [],
  is_morning: Bool = false,
  // The ids of the scenes that have been seen, in any week.
  scrapbook: List<Text> = [],
  showing: Twist = :ordinary,
  later_weeks: Map<Twist, Play> = Map(),
  // These leave out a play that's still at its dinner, which `record` adds.
  past_records: Map<Twist, Record> = Map(),
}

Progress is Json

pub fn Progress.play(self, twist: Twist) -> Play {
  if twist == :ordinary {
    Play { nights: @nights, tonight: @tonight, is_morning: @is_morning }
  } else {
    @later_weeks.get(twist) else Play {}
  }
}

fn Progress.past_record(self, twist: Twist) -> Record { @past_records.get(twist) else Record {} }

// A play counts from when its dinner is shown, even if it was saved before there were records.
pub fn Progress.record(self, twist: Twist) -> Record {
  claim result.includes(@past_record(twist))
  claim if @play(twist).is_at_dinner() {
    party = Week.after(twist, @play(twist).nights).party
    result.best is some(best) and best >= party.score() and result.endings.has(party.ending())
  } else {
    result == @past_record(twist)
  }

  (past, play) = (@past_record(twist), @play(twist))
  if play.is_at_dinner() { past.counting(Week.after(twist, play.nights).party) } else { past }
}

// Every change to a play is saved by this, so none of them can reach another week or lose a record.
pub fn Progress.set_play(edit self, play: Play) {
  claim @play(@showing) == play and @scrapbook == old @scrapbook
  claim keeps_to_its_week(old self, self)

  // Whatever the list gave for this week is kept, and the list always includes what's kept.
  claim if (old self).record(@showing) returns listed { @past_record(@showing) == listed }

  if @play(@showing).is_at_dinner() { @past_records[@showing] = @record(@showing) }
  if @showing == :ordinary {
    (@nights, @tonight, @is_morning) = (play.nights, play.tonight, play.is_morning)
  } else {
    @later_weeks[@showing] = play
  }
}

pub fn Progress.change_play(edit self, make_change: fn(edit Play)) {
  claim @scrapbook == old @scrapbook
  claim keeps_to_its_week(old self, self)

  var play = @play(@showing)
  make_change(edit play)
  @set_play(play)
}

pub fn Progress.end_night(edit self) {
  claim @scrapbook.starts_with(old @scrapbook)
  claim keeps_to_its_week(old self, self)

  @change_play(play => play.end_night())
  for id in ids_found_in(Week.after(@showing, @play(@showing).nights)) {
    if not @scrapbook.has(id) { @scrapbook.push(id) }
  }
}

pub fn Progress.start_over(edit self) {
  claim @play(@showing) == Play {} and @scrapbook == old @scrapbook
  claim keeps_to_its_week(old self, self)

  @set_play(Play {})
}

pub fn Progress.choose(edit self, twist: Twist) {
  claim @showing == twist and @scrapbook == old @scrapbook
  claim every week: Twist { is_same_week(old self, self, week) }

  @showing = twist
}

// The same week is showing, nothing has gone from its record, and the others are as they were.
spec fn keeps_to_its_week(before: Progress, after: Progress) -> Bool {
  after.showing == before.showing
    and after.past_record(before.showing).includes(before.past_record(before.showing))
    and every twist: Twist {
      twist == before.showing or is_same_week(before, after, twist)
    }
}

// A week's doors, moves and record are all worked out from these two.
spec fn is_same_week(before: Progress, after: Progress, twist: Twist) -> Bool {
  after.play(twist) == before.play(twist) and after.past_record(twist) == before.past_record(twist)
}
