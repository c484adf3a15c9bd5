// All that has to be remembered about a game. The rest is worked out by playing the nights again.
import ../rules/night { Slide }

pub data Progress {
  nights: List<List<Slide>> = [],
  tonight: List<Slide> = [],
  is_morning: Bool = false,
}

// Adjusting the magnet that was moved last is part of the same step, as far as Undo goes.
pub fn Progress.add(edit self, slide: Slide) {
  if @tonight.last()?.magnet == slide.magnet { @undo() }
  @tonight.push(slide)
}

pub fn Progress.undo(edit self) { _ = @tonight.pop() }

pub fn Progress.end_night(edit self) {
  if @is_morning { return }
  @nights.push(replace(edit @tonight, []))
  @is_morning = true
}
