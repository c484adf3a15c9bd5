// All that has to be remembered about a game. The rest is worked out by playing the nights again.
import ../rules/night { Slide }

pub data Progress { nights: List<List<Slide>> = [], tonight: List<Slide> = [] }

// Adjusting the magnet that was moved last is part of the same step, as far as Undo goes.
pub fn Progress.add(edit self, slide: Slide) {
  if @tonight.last()?.magnet == slide.magnet { @undo() }
  @tonight.push(slide)
}

pub fn Progress.undo(edit self) { _ = @tonight.pop() }
