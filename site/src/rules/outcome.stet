// What a night's slides come to, whatever happened on the way. Only claims use this.
import ./door { Door, are_apart, is_clear_of, without }
import ./night { Night, Slide, Surface }
import ./pin { Pin }

pub spec fn moves(slides: [Slide], magnet: Int) -> Bool {
  any slide in slides { slide.magnet == magnet }
}

// The sheets that no slide moves, as they were at dusk.
pub spec fn unmoved(dusk: Door, slides: [Slide]) -> [Pin] {
  dusk.pins.filter(pin => not moves(slides, pin.magnet))
}

// The others, each where its last slide leaves it, in the order of those slides.
pub spec fn landed(dusk: Door, slides: [Slide]) -> [Pin] {
  last = slides.last() else return []
  earlier = without(landed(dusk, slides[..slides.size - 1]), last.magnet)
  if dusk.pin(last.magnet) is some(start) { earlier + [start.moved_to(last.to)] } else { earlier }
}

pub spec fn is_in_reach(dusk: Door, surface: Surface, slide: Slide) -> Bool {
  dusk.pin(slide.magnet) is some(start)
    and start.moved_to(slide.to).is_within_door()
    and start.at.squared_distance(slide.to) <= surface.reach * surface.reach
}

// The slides keep to the night's limits, and every magnet ends up on bare steel.
pub spec fn are_playable(dusk: Door, surface: Surface, slides: [Slide]) -> Bool {
  landed(dusk, slides).size <= surface.magnets_a_night
    and are_apart(unmoved(dusk, slides) + landed(dusk, slides))
    and every slide in slides { is_in_reach(dusk, surface, slide) }
}

pub spec fn is_outcome(night: Night, slides: [Slide]) -> Bool {
  night.door.pins == unmoved(night.dusk, slides) + landed(night.dusk, slides)
    and night.moved.size == landed(night.dusk, slides).size
    and (every magnet: Int { night.moved.has(magnet) == moves(slides, magnet) })
    and every slide in slides { is_in_reach(night.dusk, night.surface, slide) }
}

// One sheet has landed for each magnet that's moved.
pub proof fn one_lands_for_each(dusk: Door, surface: Surface, slides: [Slide]) {
  require every slide in slides { is_in_reach(dusk, surface, slide) }
  claim every magnet: Int {
    landed(dusk, slides).count(pin => pin.magnet == magnet)
      == if moves(slides, magnet) { 1 } else { 0 }
  }

  claim every pin in landed(dusk, slides) {
    slides.has(Slide { magnet: pin.magnet, to: pin.at })
      and dusk.pin(pin.magnet) is some(start)
      and pin == start.moved_to(pin.at)
  }

  if slides.size > 0 { one_lands_for_each(dusk, surface, slides[..slides.size - 1]) }
}

// This is the step of each loop over a night's slides.
pub proof fn one_more(dusk: Door, surface: Surface, slides: [Slide], slide: Slide) {
  require every earlier in slides { is_in_reach(dusk, surface, earlier) }

  spec longer = slides + [slide]
  claim if dusk.pin(slide.magnet) is some(start) {
    unmoved(dusk, longer) + landed(dusk, longer)
        == without(unmoved(dusk, slides) + landed(dusk, slides), slide.magnet)
          + [start.moved_to(slide.to)]
      and landed(dusk, longer).size
        == landed(dusk, slides).size + if moves(slides, slide.magnet) { 0 } else { 1 }
  }

  claim every magnet: Int {
    moves(longer, magnet) == (moves(slides, magnet) or magnet == slide.magnet)
  }

  one_lands_for_each(dusk, surface, slides)

  filter_twice(
    dusk.pins,
    pin => not moves(slides, pin.magnet),
    pin => pin.magnet != slide.magnet,
    pin => not moves(longer, pin.magnet),
  )
  prove unmoved(dusk, longer) == without(unmoved(dusk, slides), slide.magnet)
  size_without(landed(dusk, slides), slide.magnet)
}

pub proof fn none_is_lost(dusk: Door, surface: Surface, slides: [Slide]) {
  require every slide in slides { is_in_reach(dusk, surface, slide) }
  claim unmoved(dusk, slides).size + landed(dusk, slides).size == dusk.pins.size

  last = slides.last() else return
  earlier = slides[..slides.size - 1]
  none_is_lost(dusk, surface, earlier)
  one_more(dusk, surface, earlier, last)
  fewer_are_apart(dusk.pins, pin => not moves(earlier, pin.magnet))
  one_fewer(unmoved(dusk, earlier), last.magnet)
}

// `kept` is what's left of the slides once a magnet's been put back.
pub proof fn the_rest_still_play(night: Night, slides: [Slide], magnet: Int, kept: [Slide]) {
  require is_outcome(night, slides) and night.can_put_back(magnet)
  require kept == slides.filter(
    slide => slide.magnet != magnet and not night.takes_the_place_of(slide, magnet)
  )

  spec dusk = night.dusk
  claim are_playable(dusk, night.surface, kept)
  claim every other: Int {
    moves(kept, other) == (moves(slides, other) and other != magnet)
  }

  claim landed(dusk, kept).size == landed(dusk, slides).size - 1
  claim without(unmoved(dusk, kept) + landed(dusk, kept), magnet)
    == without(night.door.pins, magnet)

  prove every slide in kept { is_in_reach(dusk, night.surface, slide) }
  one_lands_for_each(dusk, night.surface, slides)
  one_lands_for_each(dusk, night.surface, kept)

  // No other magnet's last slide is dropped, so each lands where it did.
  prove every pin in landed(dusk, slides) {
    night.door.pins.has(pin) and night.moved.has(pin.magnet)
  }

  prove every pin in landed(dusk, slides) {
    not night.takes_the_place_of(Slide { magnet: pin.magnet, to: pin.at }, magnet)
  }

  only_last_slides_count(
    dusk,
    night.surface,
    slides,
    [magnet],
    slide => slide.magnet != magnet and not night.takes_the_place_of(slide, magnet),
  )
  prove not moves(kept, magnet)
  filter_all(landed(dusk, kept), pin => not [magnet].has(pin.magnet))
  filter_same(
    landed(dusk, slides),
    pin => not [magnet].has(pin.magnet),
    pin => pin.magnet != magnet,
  )
  prove landed(dusk, kept) == without(landed(dusk, slides), magnet)
  size_without(landed(dusk, slides), magnet)
  prove every other: Int {
    moves(kept, other) == (moves(slides, other) and other != magnet)
  } by {
    prove (any pin in landed(dusk, slides) { pin.magnet == other }) == moves(slides, other)
    prove (any pin in landed(dusk, kept) { pin.magnet == other }) == moves(kept, other)
  }

  // The sheet rejoins those that haven't moved.
  filter_twice(
    dusk.pins,
    pin => not moves(kept, pin.magnet),
    pin => pin.magnet != magnet,
    pin => not moves(slides, pin.magnet),
  )
  filter_all(unmoved(dusk, slides), pin => pin.magnet != magnet)
  filter_all(landed(dusk, kept), pin => pin.magnet != magnet)
  filter_join(unmoved(dusk, kept), landed(dusk, kept), pin => pin.magnet != magnet)
  filter_join(unmoved(dusk, slides), landed(dusk, slides), pin => pin.magnet != magnet)

  // No magnet stands on it there.
  halves_are_apart(unmoved(dusk, slides), landed(dusk, slides))
  fewer_are_apart(dusk.pins, pin => not moves(kept, pin.magnet))
  fewer_are_apart(landed(dusk, slides), pin => pin.magnet != magnet)
  prove every back in unmoved(dusk, kept) {
    dusk.pin(magnet) == back or unmoved(dusk, slides).has(back)
  }

  prove every front in landed(dusk, kept) {
    landed(dusk, slides).has(front) and front.magnet != magnet
  }

  prove every front in landed(dusk, kept) {
    every back in unmoved(dusk, slides) { is_clear_of(front, back) }
  }

  prove every front in landed(dusk, kept) {
    if dusk.pin(magnet) is some(home) { is_clear_of(front, home) }
  }

  prove every front in landed(dusk, kept) {
    every back in unmoved(dusk, kept) { is_clear_of(front, back) }
  }

  joined_are_apart(unmoved(dusk, kept), landed(dusk, kept))
}

// Dropping slides changes nothing for the magnets whose last slides are kept.
proof fn only_last_slides_count(
  dusk: Door,
  surface: Surface,
  slides: [Slide],
  ignored: [Int],
  keep: fn(Slide) -> Bool,
) {
  require every slide in slides { is_in_reach(dusk, surface, slide) }
  require every pin in landed(dusk, slides) {
    ignored.has(pin.magnet) or keep(Slide { magnet: pin.magnet, to: pin.at })
  }

  claim landed(dusk, slides.filter(keep)).filter(pin => not ignored.has(pin.magnet))
    == landed(dusk, slides).filter(pin => not ignored.has(pin.magnet))

  last = slides.last() else return
  start = dusk.pin(last.magnet) else return
  (earlier, more) = (slides[..slides.size - 1], ignored + [last.magnet])
  (all, some_kept) = (landed(dusk, earlier), landed(dusk, earlier.filter(keep)))
  prove landed(dusk, slides) == without(all, last.magnet) + [start.moved_to(last.to)]
  prove every pin in all { pin.magnet == last.magnet or landed(dusk, slides).has(pin) }
  only_last_slides_count(dusk, surface, earlier, more, keep)
  filter_twice(
    all,
    pin => pin.magnet != last.magnet,
    pin => not ignored.has(pin.magnet),
    pin => not more.has(pin.magnet),
  )
  filter_join(
    without(all, last.magnet),
    [start.moved_to(last.to)],
    pin => not ignored.has(pin.magnet),
  )
  if keep(last) {
    filter_twice(
      some_kept,
      pin => pin.magnet != last.magnet,
      pin => not ignored.has(pin.magnet),
      pin => not more.has(pin.magnet),
    )
    filter_join(
      without(some_kept, last.magnet),
      [start.moved_to(last.to)],
      pin => not ignored.has(pin.magnet),
    )
  } else {
    filter_same(some_kept, pin => not ignored.has(pin.magnet), pin => not more.has(pin.magnet))
  }
}

spec fn are_clear_of(ahead: [Pin], behind: [Pin]) -> Bool {
  every front in ahead {
    every back in behind { is_clear_of(front, back) }
  }
}

proof fn halves_are_apart(behind: [Pin], ahead: [Pin]) {
  require are_apart(behind + ahead)
  claim are_apart(behind) and are_apart(ahead) and are_clear_of(ahead, behind)
}

proof fn joined_are_apart(behind: [Pin], ahead: [Pin]) {
  require are_apart(behind) and are_apart(ahead) and are_clear_of(ahead, behind)
  claim are_apart(behind + ahead)
}

proof fn fewer_are_apart(pins: [Pin], keep: fn(Pin) -> Bool) {
  require are_apart(pins)
  claim are_apart(pins.filter(keep))

  last = pins.last() else return
  rest = pins[..pins.size - 1]
  fewer_are_apart(rest, keep)
  joined_are_apart(rest.filter(keep), [last])
}

proof fn one_fewer(pins: [Pin], magnet: Int) {
  require are_apart(pins)
  claim without(pins, magnet).size
    == pins.size - if any pin in pins { pin.magnet == magnet } { 1 } else { 0 }

  if pins.size > 0 { one_fewer(pins[..pins.size - 1], magnet) }
}

proof fn filter_twice(
  pins: [Pin],
  first: fn(Pin) -> Bool,
  second: fn(Pin) -> Bool,
  both: fn(Pin) -> Bool,
) {
  require every pin in pins { both(pin) == (first(pin) and second(pin)) }
  claim pins.filter(first).filter(second) == pins.filter(both)

  if pins.size > 0 { filter_twice(pins[..pins.size - 1], first, second, both) }
}

proof fn size_without(pins: [Pin], magnet: Int) {
  claim without(pins, magnet).size == pins.size - pins.count(pin => pin.magnet == magnet)

  if pins.size > 0 { size_without(pins[..pins.size - 1], magnet) }
}
