// All that has to be remembered about a game: a play of each week, and the one scrapbook.
import json { Json }
import ../rules/night { Slide }
import ./collection { ids_found_in }
import ./play { Play }
import ./twist { Twist }
import ./week { Week }

pub data Progress {
  // These three are week 1's play, which stays where saves have always had it.
  nights: List<List<Slide>> = [],
  tonight: List<Slide> = [],
  is_morning: Bool = false,
  // The ids of the scenes that have been seen, in any week.
  scrapbook: List<Text> = [],
  showing: Twist = :ordinary,
  later_weeks: Map<Twist, Play> = Map(),
}

Progress is Json

pub fn Progress.play(self, twist: Twist) -> Play {
  if twist == :ordinary {
    Play { nights: @nights, tonight: @tonight, is_morning: @is_morning }
  } else {
    @later_weeks.get(twist) else Play {}
  }
}

// Every change to a play is saved by this, so none of them can reach another week.
pub fn Progress.set_play(edit self, play: Play) {
  claim @play(@showing) == play and @scrapbook == old @scrapbook
  claim keeps_to_its_week(old self, self)

  if @showing == :ordinary {
    (@nights, @tonight, @is_morning) = (play.nights, play.tonight, play.is_morning)
  } else {
    @later_weeks[@showing] = play
  }
}

pub fn Progress.change_play(edit self, make_change: fn(edit Play)) {
  var play = @play(@showing)
  make_change(edit play)
  @set_play(play)
}

pub fn Progress.end_night(edit self) {
  claim @scrapbook.starts_with(old @scrapbook)
  claim keeps_to_its_week(old self, self)

  @change_play(play => play.end_night())
  for id in ids_found_in(Week.after(@showing, @play(@showing).nights)) {
    if not @scrapbook.has(id) { @scrapbook.push(id) }
  }
}

pub fn Progress.start_over(edit self) {
  claim @play(@showing) == Play {} and @scrapbook == old @scrapbook
  claim keeps_to_its_week(old self, self)

  @set_play(Play {})
}

pub fn Progress.choose(edit self, twist: Twist) {
  claim @showing == twist and @scrapbook == old @scrapbook
  claim every week: Twist { @play(week) == (old self).play(week) }

  @showing = twist
}

// The same week is showing, and the others are as they were.
spec fn keeps_to_its_week(before: Progress, after: Progress) -> Bool {
  after.showing == before.showing and every twist: Twist {
    twist == before.showing or after.play(twist) == before.play(twist)
  }
}
