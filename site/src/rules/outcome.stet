// What a night's slides come to, whatever happened on the way. Only claims use this.
import ./door { Door, are_apart, without }
import ./night { Night, Slide, Surface }
import ./pin { Pin }
import ./pin_lists {
  filtered_are_apart, one_pin_goes_with_its_magnet, two_filters_are_one,
  without_shrinks_by_the_count,
}

pub spec fn moves(slides: [Slide], magnet: Int) -> Bool {
  any slide in slides { slide.magnet == magnet }
}

// The sheets that no slide moves, as they were at dusk.
pub spec fn unmoved(dusk: Door, slides: [Slide]) -> [Pin] {
  dusk.pins.filter(pin => not moves(slides, pin.magnet))
}

// The others, each where its last slide leaves it, in the order of those slides.
pub spec fn landed(dusk: Door, slides: [Slide]) -> [Pin] {
  last = slides.last() else return []
  earlier = without(landed(dusk, slides[..slides.size - 1]), last.magnet)
  if dusk.pin(last.magnet) is some(start) { earlier + [start.moved_to(last.to)] } else { earlier }
}

pub spec fn is_in_reach(dusk: Door, surface: Surface, slide: Slide) -> Bool {
  dusk.pin(slide.magnet) is some(start)
    and start.moved_to(slide.to).is_within_door()
    and start.at.squared_distance(slide.to) <= surface.reach * surface.reach
}

// The slides keep to the night's limits, and every magnet ends up on bare steel.
pub spec fn are_playable(dusk: Door, surface: Surface, slides: [Slide]) -> Bool {
  landed(dusk, slides).size <= surface.magnets_a_night
    and are_apart(unmoved(dusk, slides) + landed(dusk, slides))
    and every slide in slides { is_in_reach(dusk, surface, slide) }
}

pub spec fn is_outcome(night: Night, slides: [Slide]) -> Bool {
  night.door.pins == unmoved(night.dusk, slides) + landed(night.dusk, slides)
    and night.moved.size == landed(night.dusk, slides).size
    and (every magnet: Int { night.moved.has(magnet) == moves(slides, magnet) })
    and every slide in slides { is_in_reach(night.dusk, night.surface, slide) }
}

pub proof fn one_sheet_lands_for_each_magnet(dusk: Door, surface: Surface, slides: [Slide]) {
  require every slide in slides { is_in_reach(dusk, surface, slide) }
  claim every magnet: Int {
    landed(dusk, slides).count(pin => pin.magnet == magnet)
      == if moves(slides, magnet) { 1 } else { 0 }
  }

  claim every pin in landed(dusk, slides) {
    slides.has(Slide { magnet: pin.magnet, to: pin.at })
      and dusk.pin(pin.magnet) is some(start)
      and pin == start.moved_to(pin.at)
  }

  if slides.size > 0 {
    one_sheet_lands_for_each_magnet(dusk, surface, slides[..slides.size - 1])
  }
}

// This is the step of each loop over a night's slides.
pub proof fn a_slide_moves_just_its_sheet(
  dusk: Door,
  surface: Surface,
  slides: [Slide],
  slide: Slide,
) {
  require every earlier in slides { is_in_reach(dusk, surface, earlier) }

  spec longer = slides + [slide]
  claim if dusk.pin(slide.magnet) is some(start) {
    unmoved(dusk, longer) + landed(dusk, longer)
        == without(unmoved(dusk, slides) + landed(dusk, slides), slide.magnet)
          + [start.moved_to(slide.to)]
      and landed(dusk, longer).size
        == landed(dusk, slides).size + if moves(slides, slide.magnet) { 0 } else { 1 }
  }

  claim every magnet: Int {
    moves(longer, magnet) == (moves(slides, magnet) or magnet == slide.magnet)
  }

  one_sheet_lands_for_each_magnet(dusk, surface, slides)

  two_filters_are_one(
    dusk.pins,
    pin => not moves(slides, pin.magnet),
    pin => pin.magnet != slide.magnet,
    pin => not moves(longer, pin.magnet),
  )
  prove unmoved(dusk, longer) == without(unmoved(dusk, slides), slide.magnet)
  without_shrinks_by_the_count(landed(dusk, slides), slide.magnet)
}

// So a night that moves too many magnets can be refused at the first slide that does.
pub proof fn later_slides_free_no_magnet(
  dusk: Door,
  surface: Surface,
  slides: [Slide],
  count: Size,
) {
  require count <= slides.size

  spec are_in_reach = every slide in slides { is_in_reach(dusk, surface, slide) }
  claim if are_in_reach {
    landed(dusk, slides[..count]).size <= landed(dusk, slides).size
  }

  if count == slides.size or not are_in_reach { return }
  earlier = slides[..slides.size - 1]
  later_slides_free_no_magnet(dusk, surface, earlier, count)
  a_slide_moves_just_its_sheet(dusk, surface, earlier, slides[slides.size - 1])
}

pub proof fn no_sheet_is_lost(dusk: Door, surface: Surface, slides: [Slide]) {
  require every slide in slides { is_in_reach(dusk, surface, slide) }
  claim unmoved(dusk, slides).size + landed(dusk, slides).size == dusk.pins.size

  last = slides.last() else return
  earlier = slides[..slides.size - 1]
  no_sheet_is_lost(dusk, surface, earlier)
  a_slide_moves_just_its_sheet(dusk, surface, earlier, last)
  filtered_are_apart(dusk.pins, pin => not moves(earlier, pin.magnet))
  one_pin_goes_with_its_magnet(unmoved(dusk, earlier), last.magnet)
}
