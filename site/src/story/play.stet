// How far the player has got in one week. The rest is worked out by playing the nights again.
import json { Json }
import ../rules/door { Door, without }
import ../rules/night { Night, Replay, Slide, Surface, replay }
import ../rules/outcome { are_playable, is_outcome, moves }
import ../rules/putting_back { the_rest_still_play }
import ./twist { Weekday }

pub data Play {
  nights: List<List<Slide>> = [],
  tonight: List<Slide> = [],
  is_morning: Bool = false,
}

Play is Json

pub fn Play.is_at_dinner(self) -> Bool { @nights.size >= Weekday.all.size and not @is_morning }

// Adjusting the magnet that was moved last is part of the same step, as far as Undo goes.
// Returning it to where it was cancels the step, unless another magnet's slide would go with it.
fn Play.tonight_with(self, slide: Slide, dusk: Door, surface: Surface) -> List<Slide> {
  var slides = copy @tonight
  if slides.last()?.magnet == slide.magnet { _ = slides.pop() }
  before = replay(dusk, surface, slides)
  if before.night.door.pin(slide.magnet)?.at != slide.to { return slides + [slide] }

  // The others need the step if some are skipped without it, and none with it.
  is_needed = before.played != slides and replay(dusk, surface, @tonight).played == @tonight
  if is_needed { slides + [slide] } else { slides }
}

// The night as it would be if this slide were added.
pub fn Play.preview(self, slide: Slide, dusk: Door, surface: Surface) -> Night {
  Night.after(dusk, surface, @tonight_with(slide, dusk, surface))
}

pub fn Play.add(edit self, slide: Slide, dusk: Door, surface: Surface) {
  claim Night.after(dusk, surface, @tonight) == (old self).preview(slide, dusk, surface)
  claim identical(self, Play { ..old self, tonight: @tonight })

  // The slide is saved unless its magnet is already there, and no other magnet's slide is lost.
  claim @tonight.last() == slide
    or Night.after(dusk, surface, @tonight).door.pin(slide.magnet)?.at == slide.to
  claim @tonight.filter(other => other.magnet != slide.magnet)
    == (old @tonight).filter(other => other.magnet != slide.magnet)

  @tonight = @tonight_with(slide, dusk, surface)
}

// A slide that can't be played without the last one goes too, or it could come back to life later.
pub fn Play.undo(edit self, dusk: Door, surface: Surface) {
  spec earlier = (old @tonight)[..max((old @tonight).size - 1, 0)]
  claim @tonight == replay(dusk, surface, earlier).played
  claim if are_playable(dusk, surface, earlier) { @tonight == earlier }
  claim every slide in @tonight { earlier.has(slide) }
  claim identical(self, Play { ..old self, tonight: @tonight })

  _ = @tonight.pop()
  @tonight = replay(dusk, surface, @tonight).played
}

// The magnet's steps go, and so do any that would let Undo stand another magnet on its sheet.
pub fn Play.put_back(edit self, magnet: Int, dusk: Door, surface: Surface) {
  spec before = Night.after(dusk, surface, old @tonight)
  claim identical(self, Play { ..old self, tonight: @tonight })
  claim if before.can_put_back(magnet) {
    is_put_back(before, Night.after(dusk, surface, @tonight), magnet)
      and every slide in @tonight { slide.magnet != magnet and (old @tonight).has(slide) }
  } else {
    identical(self, old self)
  }

  // Whatever happens, every other sheet stays where it is, and they keep their order.
  claim without(Night.after(dusk, surface, @tonight).door.pins, magnet)
    == without(before.door.pins, magnet)

  Replay { night, played } = replay(dusk, surface, @tonight)
  if not night.can_put_back(magnet) { return }
  @tonight = played.filter(slide => {
    slide.magnet != magnet and not night.takes_the_place_of(slide, magnet)
  })

  proof the_rest_still_play(night, played, magnet, @tonight)
  prove every after: Night {
    if after.dusk == dusk and after.surface == surface and is_outcome(after, @tonight) {
      is_put_back(night, after, magnet)
    }
  } by {
    filter_same(
      dusk.pins,
      pin => not after.moved.has(pin.magnet),
      pin => not moves(@tonight, pin.magnet),
    )
  }
}

// Just this magnet is given back. So its sheet is among those that haven't moved, which are at the
// back, in the places and the order that they had at dusk.
spec fn is_put_back(before: Night, after: Night, magnet: Int) -> Bool {
  after.magnets_left() == before.magnets_left() + 1
    and after.door.pins.starts_with(before.dusk.pins.filter(pin => not after.moved.has(pin.magnet)))
    and every other: Int {
      after.moved.has(other) == (before.moved.has(other) and other != magnet)
    }
}

pub fn Play.end_night(edit self) {
  claim if old @is_morning and not (old @nights).is_empty() {
    identical(self, old self)
  } else {
    @nights == old @nights + [old @tonight] and @tonight.is_empty() and @is_morning
  }

  // A damaged save can say that it's morning before the first night, which the page shows as night.
  if @is_morning and not @nights.is_empty() { return }
  @nights.push(replace(edit @tonight, []))
  @is_morning = true
}

// That night's slides are kept, so that they can be adjusted or undone.
pub fn Play.return_to_night(edit self, number: Size) {
  claim if number < (old @nights).size {
    @nights == (old @nights)[..number] and @tonight == (old @nights)[number] and not @is_morning
  } else {
    identical(self, old self)
  }

  @tonight = @nights.get(number) else return
  @nights.truncate(number)
  @is_morning = false
}
