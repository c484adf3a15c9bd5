// All that has to be remembered about a game. The rest is worked out by playing the nights again.
import json { Json }
import ../rules/door { Door }
import ../rules/night { Night, Slide }
import ./collection { ids_found_in }
import ./week { Week }

pub data Progress {
  nights: List<List<Slide>> = [],
  tonight: List<Slide> = [],
  is_morning: Bool = false,
  // The ids of the scenes that have been seen, in this week or any other.
  scrapbook: List<Text> = [],
}

Progress is Json

// Adjusting the magnet that was moved last is part of the same step, as far as Undo goes.
// Putting it back where it was cancels the step.
pub fn Progress.add(edit self, slide: Slide, dusk: Door) {
  if @tonight.last()?.magnet == slide.magnet { @undo() }
  if Night.after(dusk, @tonight).door.pin(slide.magnet)?.at != slide.to { @tonight.push(slide) }
}

pub fn Progress.undo(edit self) { _ = @tonight.pop() }

pub fn Progress.end_night(edit self) {
  if @is_morning { return }
  @nights.push(replace(edit @tonight, []))
  @is_morning = true
  for id in ids_found_in(Week.after(@nights)) {
    if not @scrapbook.has(id) { @scrapbook.push(id) }
  }
}

// That night's slides are kept, so that they can be adjusted or undone.
pub fn Progress.return_to_night(edit self, number: Size) {
  @tonight = @nights.get(number) else return
  @nights.truncate(number)
  @is_morning = false
}

pub fn Progress.start_over(edit self) { self = Progress { scrapbook: @scrapbook } }
