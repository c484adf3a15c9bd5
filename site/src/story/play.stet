// How far the player has got in one week. The rest is worked out by playing the nights again.
import json { Json }
import ../rules/door { Door }
import ../rules/night { Night, Replay, Slide, Surface, replay }
import ./twist { Weekday }

pub data Play {
  nights: List<List<Slide>> = [],
  tonight: List<Slide> = [],
  is_morning: Bool = false,
}

Play is Json

pub fn Play.is_at_dinner(self) -> Bool { @nights.size >= Weekday.all.size and not @is_morning }

// Adjusting the magnet that was moved last is part of the same step, as far as Undo goes.
// Returning it to where it was cancels the step, unless another magnet's slide would go with it.
fn Play.tonight_with(self, slide: Slide, dusk: Door, surface: Surface) -> List<Slide> {
  var slides = copy @tonight
  if slides.last()?.magnet == slide.magnet { _ = slides.pop() }
  before = replay(dusk, surface, slides)
  is_cancelled = before.night.door.pin(slide.magnet)?.at == slide.to
    and before.played.size + 1 >= replay(dusk, surface, @tonight).played.size
  if not is_cancelled { slides.push(slide) }
  slides
}

// The night as it would be if this slide were added.
pub fn Play.preview(self, slide: Slide, dusk: Door, surface: Surface) -> Night {
  Night.after(dusk, surface, @tonight_with(slide, dusk, surface))
}

pub fn Play.add(edit self, slide: Slide, dusk: Door, surface: Surface) {
  claim Night.after(dusk, surface, @tonight) == (old self).preview(slide, dusk, surface)
  claim identical(self, Play { ..old self, tonight: @tonight })

  // The slide is saved unless its magnet is already there, and no other magnet's slide is lost.
  claim @tonight.last() == slide
    or Night.after(dusk, surface, @tonight).door.pin(slide.magnet)?.at == slide.to
  claim @tonight.filter(other => other.magnet != slide.magnet)
    == (old @tonight).filter(other => other.magnet != slide.magnet)

  @tonight = @tonight_with(slide, dusk, surface)
}

// A slide that can't be played without the last one goes too, or it could come back to life later.
pub fn Play.undo(edit self, dusk: Door, surface: Surface) {
  spec earlier = (old @tonight)[..max((old @tonight).size - 1, 0)]
  claim @tonight == replay(dusk, surface, earlier).played
  claim identical(self, Play { ..old self, tonight: @tonight })

  _ = @tonight.pop()
  @tonight = replay(dusk, surface, @tonight).played
}

// The magnet's steps go, and so do any that would let Undo stand another magnet on its sheet.
pub fn Play.put_back(edit self, magnet: Int, dusk: Door, surface: Surface) {
  claim identical(self, Play { ..old self, tonight: @tonight })

  Replay { night, played } = replay(dusk, surface, @tonight)
  if not night.can_put_back(magnet) { return }
  @tonight = played.filter(slide => {
    slide.magnet != magnet and not night.takes_the_place_of(slide, magnet)
  })
}

pub fn Play.end_night(edit self) {
  claim if old @is_morning and not (old @nights).is_empty() {
    identical(self, old self)
  } else {
    @nights == old @nights + [old @tonight] and @tonight.is_empty() and @is_morning
  }

  // A damaged save can say that it's morning before the first night, which the page shows as night.
  if @is_morning and not @nights.is_empty() { return }
  @nights.push(replace(edit @tonight, []))
  @is_morning = true
}

// That night's slides are kept, so that they can be adjusted or undone.
pub fn Play.return_to_night(edit self, number: Size) {
  claim if number < (old @nights).size {
    @nights == (old @nights)[..number] and @tonight == (old @nights)[number] and not @is_morning
  } else {
    identical(self, old self)
  }

  @tonight = @nights.get(number) else return
  @nights.truncate(number)
  @is_morning = false
}
