// One night's creeping. Only a few magnets move, and none of them gets far.
import json { Json }
import ./door { Door, without }
import ./geometry { Spot }
import ./outcome {
  a_slide_moves_just_its_sheet, are_playable, is_outcome, landed, later_slides_free_no_magnet,
  moves, no_sheet_is_lost, one_sheet_lands_for_each_magnet, unmoved,
}
import ./pin { Pin }

// How many magnets can creep in a night, and how far each can go.
pub table Surface | magnets_a_night: Size | reach: Int {
  dull            | 3                     | 200
  waxed           | 2                     | 300
}

pub data Slide { magnet: Int, to: Spot }
Slide is Json

// `dusk` is the door as the family left it, and `moved` has the magnets that have crept since.
pub type Night {
  pub readonly surface: Surface,
  pub readonly dusk: Door,
  pub readonly door: Door,
  pub readonly moved: List<Int>,
}
  claim @moved.size <= @surface.magnets_a_night
  // Every sheet is still there, under the magnet that it had at dusk, and nothing has been added.
  claim @door.pins.size == @dusk.pins.size and @door.next_magnet == @dusk.next_magnet
  claim every before in @dusk.pins {
    any after in @door.pins { could_become(before, after, @moved, @surface.reach) }
  }
  claim every after in @door.pins {
    any before in @dusk.pins { could_become(before, after, @moved, @surface.reach) }
  }

spec fn could_become(before: Pin, after: Pin, moved: [Int], reach: Int) -> Bool {
  is_same = after.magnet == before.magnet and after.sheet == before.sheet
  has_crept = moved.has(before.magnet) and before.at.squared_distance(after.at) <= reach * reach
  is_same and (after.at == before.at or has_crept)
}

pub fn Night.new(dusk: Door, surface: Surface) -> Night {
  claim result.surface == surface
  claim result.dusk == dusk and result.door == dusk and result.moved.is_empty()

  Night { surface, dusk: copy dusk, door: copy dusk, moved: [] }
}

pub fn Night.after(dusk: Door, surface: Surface, slides: [Slide]) -> Night {
  claim result.dusk == dusk and result.surface == surface

  replay(dusk, surface, slides).night
}

// `played` is the slides that weren't skipped.
pub data Replay { night: Night, played: List<Slide> }

// A slide that breaks the rules is skipped, so a save that was edited by hand can't break them.
//
// But putting a sheet back can drop the step that cleared the way for another, whose spot is then
// only bare later on. So slides that stood on a sheet count again once every magnet is on bare
// steel, as long as no slide up to then has broken another rule.
pub fn replay(dusk: Door, surface: Surface, slides: [Slide]) -> Replay {
  claim result.night.dusk == dusk and result.night.surface == surface
  claim is_outcome(result.night, result.played)
  claim every slide in result.played { slides.has(slide) }
  claim if are_playable(dusk, surface, slides) { result.played == slides }

  var night = Night(dusk, surface), played = List<Slide>(), has_skipped = false
  for i, slide in slides {
    invariant night.dusk == dusk and night.surface == surface and is_outcome(night, played)
    invariant every kept in played { slides.has(kept) }
    invariant if not has_skipped or are_playable(dusk, surface, slides[..i]) {
      played == slides[..i]
    }

    if night.slide(slide) {
      proof a_slide_moves_just_its_sheet(dusk, surface, played, slide)
      played.push(slide)
    } else {
      has_skipped = true
    }

    so_far = slides[..i + 1]
    if has_skipped and Night.at_once(dusk, surface, so_far) is some(whole) {
      (night, played, has_skipped) = (whole, so_far, false)
    }
  }

  Replay { night, played }
}

// Each slide has to keep to the night's limits, but a magnet only has to grip where it ends up.
fn Night.at_once(dusk: Door, surface: Surface, slides: [Slide]) -> Night? {
  claim (result is not none) == are_playable(dusk, surface, slides)
  claim if result is some(night) {
    night.dusk == dusk and night.surface == surface and is_outcome(night, slides)
  }

  var pins = copy dusk.pins, moved = List<Int>()
  for i, slide in slides {
    invariant pins == unmoved(dusk, slides[..i]) + landed(dusk, slides[..i])
    invariant moved.size == landed(dusk, slides[..i]).size <= surface.magnets_a_night
    invariant every magnet: Int { moved.has(magnet) == moves(slides[..i], magnet) }

    proof a_slide_moves_just_its_sheet(dusk, surface, slides[..i], slide)
    proof later_slides_free_no_magnet(dusk, surface, slides, i + 1)

    pin = try landing_within_limits(dusk, surface, moved, slide)
    pins.retain(other => other.magnet != slide.magnet)
    pins.push(pin)
    if not moved.has(slide.magnet) { moved.push(slide.magnet) }
  }

  proof one_sheet_lands_for_each_magnet(dusk, surface, slides)
  proof no_sheet_is_lost(dusk, surface, slides)
  Night { surface, dusk: copy dusk, door: try dusk.rearranged(pins), moved }
}

// Where the slide would leave its sheet, or none if that takes one magnet too many, is off the door
// or is out of reach. Whether another sheet is there is left to the caller.
fn landing_within_limits(dusk: Door, surface: Surface, moved: [Int], slide: Slide) -> Pin? {
  start = try dusk.pin(slide.magnet)
  pin = start.moved_to(slide.to)
  is_within_limits = can_creep(surface, moved, slide.magnet)
    and pin.is_within_door()
    and start.at.squared_distance(slide.to) <= surface.reach * surface.reach
  if is_within_limits { pin } else { none }
}

// A magnet that has already crept tonight can be adjusted for free.
fn can_creep(surface: Surface, moved: [Int], magnet: Int) -> Bool {
  moved.has(magnet) or moved.size < surface.magnets_a_night
}

pub fn Night.magnets_left(self) -> Int { @surface.magnets_a_night - @moved.size }

pub fn Night.can_move(self, magnet: Int) -> Bool { can_creep(@surface, @moved, magnet) }

pub fn Night.allows(self, slide: Slide) -> Bool {
  landing_within_limits(@dusk, @surface, @moved, slide) is some(pin) and @door.grips(pin)
}

// Whether the slide would stand its magnet where another magnet's sheet hung at dusk.
pub fn Night.takes_the_place_of(self, slide: Slide, magnet: Int) -> Bool {
  home = @dusk.pin(magnet) else return false
  pin = @dusk.pin(slide.magnet)?.moved_to(slide.to) else return false
  pin.magnet != magnet and pin.is_within_door() and pin.footprint().overlaps(home.outline())
}

// A sheet goes back behind all those that have moved, so none of their magnets may be in its place.
pub fn Night.in_the_way_of(self, magnet: Int) -> Pin? {
  if not @moved.has(magnet) { return none }
  @door.pins.first_where(pin => {
    @moved.has(pin.magnet) and @takes_the_place_of(Slide { magnet: pin.magnet, to: pin.at }, magnet)
  })
}

pub fn Night.can_put_back(self, magnet: Int) -> Bool {
  // A sheet that has moved is only refused if it would end up under a second magnet.
  claim every home in @dusk.pins {
    if home.magnet == magnet {
      result
        == (@moved.has(magnet) and every other in @door.pins {
          other.magnet == magnet
            or not @moved.has(other.magnet)
            or not other.footprint().overlaps(home.outline())
        })
    }
  }

  @moved.has(magnet) and @in_the_way_of(magnet) is none
}

pub fn Night.slide(edit self, slide: Slide) -> Bool {
  claim result == (old self).allows(slide)
  claim @dusk == old @dusk and @surface == old @surface
  claim if not result { identical(self, old self) }

  // A slide is only refused for one of the reasons that the house rules give.
  claim result == any start in @dusk.pins {
    start.magnet == slide.magnet and is_within_the_rules(old self, start, slide.to)
  }

  // It costs one magnet the first time, and nothing after that.
  claim if result {
    @moved == if (old @moved).has(slide.magnet) { old @moved } else { old @moved + [slide.magnet] }
  }

  // The sheet ends up where it was sent, in front of the rest, and they stay as they were.
  claim every pin in old @door.pins {
    if result and pin.magnet == slide.magnet {
      @door.pins == without(old @door.pins, pin.magnet) + [pin.moved_to(slide.to)]
    }
  }

  if not @allows(slide) or not @door.slide(slide.magnet, slide.to) { return false }
  if not @moved.has(slide.magnet) { @moved.push(slide.magnet) }
  true
}

// There's a magnet to spare, and it ends within its reach, on bare steel, with its sheet on the
// door.
spec fn is_within_the_rules(night: Night, start: Pin, to: Spot) -> Bool {
  (across, down) = (to.x - start.at.x, to.y - start.at.y)
  moved = start.moved_to(to)
  is_waxed = night.surface == :waxed
  (night.moved.has(start.magnet) or night.moved.size < if is_waxed { 2 } else { 3 })
    and across * across + down * down <= if is_waxed { 300 * 300 } else { 200 * 200 }
    and moved.is_within_door()
    and every other in night.door.pins {
      other.magnet == start.magnet or not moved.footprint().overlaps(other.outline())
    }
}
