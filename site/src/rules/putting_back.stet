// The proof that putting a sheet back leaves slides which can all be played, and moves no other
// sheet. Only the claims on Play.put_back use this.
import ./door { Door, is_clear_of, without }
import ./night { Night, Slide, Surface }
import ./outcome {
  are_playable, is_in_reach, is_outcome, landed, moves, one_sheet_lands_for_each_magnet, unmoved,
}
import ./pin_lists {
  filtered_are_apart, halves_are_apart, joined_are_apart, two_filters_are_one,
  without_shrinks_by_the_count,
}

// `kept` is what's left of the slides once a magnet's been put back.
pub proof fn the_rest_still_play(night: Night, slides: [Slide], magnet: Int, kept: [Slide]) {
  require is_outcome(night, slides) and night.can_put_back(magnet)
  require kept == slides.filter(
    slide => slide.magnet != magnet and not night.takes_the_place_of(slide, magnet)
  )

  spec dusk = night.dusk
  claim are_playable(dusk, night.surface, kept)
  claim every other: Int {
    moves(kept, other) == (moves(slides, other) and other != magnet)
  }

  claim landed(dusk, kept).size == landed(dusk, slides).size - 1
  claim without(unmoved(dusk, kept) + landed(dusk, kept), magnet)
    == without(night.door.pins, magnet)

  prove every slide in kept { is_in_reach(dusk, night.surface, slide) }
  one_sheet_lands_for_each_magnet(dusk, night.surface, slides)
  one_sheet_lands_for_each_magnet(dusk, night.surface, kept)

  // No other magnet's last slide is dropped, so each lands where it did.
  prove every pin in landed(dusk, slides) {
    night.door.pins.has(pin) and night.moved.has(pin.magnet)
  }

  prove every pin in landed(dusk, slides) {
    not night.takes_the_place_of(Slide { magnet: pin.magnet, to: pin.at }, magnet)
  }

  only_last_slides_count(
    dusk,
    night.surface,
    slides,
    [magnet],
    slide => slide.magnet != magnet and not night.takes_the_place_of(slide, magnet),
  )
  prove not moves(kept, magnet)
  filter_all(landed(dusk, kept), pin => not [magnet].has(pin.magnet))
  filter_same(
    landed(dusk, slides),
    pin => not [magnet].has(pin.magnet),
    pin => pin.magnet != magnet,
  )
  prove landed(dusk, kept) == without(landed(dusk, slides), magnet)
  without_shrinks_by_the_count(landed(dusk, slides), magnet)
  prove every other: Int {
    moves(kept, other) == (moves(slides, other) and other != magnet)
  } by {
    prove (any pin in landed(dusk, slides) { pin.magnet == other }) == moves(slides, other)
    prove (any pin in landed(dusk, kept) { pin.magnet == other }) == moves(kept, other)
  }

  // The sheet rejoins those that haven't moved.
  two_filters_are_one(
    dusk.pins,
    pin => not moves(kept, pin.magnet),
    pin => pin.magnet != magnet,
    pin => not moves(slides, pin.magnet),
  )
  filter_all(unmoved(dusk, slides), pin => pin.magnet != magnet)
  filter_all(landed(dusk, kept), pin => pin.magnet != magnet)
  filter_join(unmoved(dusk, kept), landed(dusk, kept), pin => pin.magnet != magnet)
  filter_join(unmoved(dusk, slides), landed(dusk, slides), pin => pin.magnet != magnet)

  // No magnet stands on it there.
  halves_are_apart(unmoved(dusk, slides), landed(dusk, slides))
  filtered_are_apart(dusk.pins, pin => not moves(kept, pin.magnet))
  filtered_are_apart(landed(dusk, slides), pin => pin.magnet != magnet)
  prove every back in unmoved(dusk, kept) {
    dusk.pin(magnet) == back or unmoved(dusk, slides).has(back)
  }

  prove every front in landed(dusk, kept) {
    landed(dusk, slides).has(front) and front.magnet != magnet
  }

  prove every front in landed(dusk, kept) {
    every back in unmoved(dusk, slides) { is_clear_of(front, back) }
  }

  prove every front in landed(dusk, kept) {
    if dusk.pin(magnet) is some(home) { is_clear_of(front, home) }
  }

  prove every front in landed(dusk, kept) {
    every back in unmoved(dusk, kept) { is_clear_of(front, back) }
  }

  joined_are_apart(unmoved(dusk, kept), landed(dusk, kept))
}

// Dropping slides changes nothing for the magnets whose last slides are kept.
proof fn only_last_slides_count(
  dusk: Door,
  surface: Surface,
  slides: [Slide],
  ignored: [Int],
  keep: fn(Slide) -> Bool,
) {
  require every slide in slides { is_in_reach(dusk, surface, slide) }
  require every pin in landed(dusk, slides) {
    ignored.has(pin.magnet) or keep(Slide { magnet: pin.magnet, to: pin.at })
  }

  claim landed(dusk, slides.filter(keep)).filter(pin => not ignored.has(pin.magnet))
    == landed(dusk, slides).filter(pin => not ignored.has(pin.magnet))

  last = slides.last() else return
  start = dusk.pin(last.magnet) else return
  (earlier, more) = (slides[..slides.size - 1], ignored + [last.magnet])
  (all, some_kept) = (landed(dusk, earlier), landed(dusk, earlier.filter(keep)))
  prove landed(dusk, slides) == without(all, last.magnet) + [start.moved_to(last.to)]
  prove every pin in all { pin.magnet == last.magnet or landed(dusk, slides).has(pin) }
  only_last_slides_count(dusk, surface, earlier, more, keep)
  two_filters_are_one(
    all,
    pin => pin.magnet != last.magnet,
    pin => not ignored.has(pin.magnet),
    pin => not more.has(pin.magnet),
  )
  filter_join(
    without(all, last.magnet),
    [start.moved_to(last.to)],
    pin => not ignored.has(pin.magnet),
  )
  if keep(last) {
    two_filters_are_one(
      some_kept,
      pin => pin.magnet != last.magnet,
      pin => not ignored.has(pin.magnet),
      pin => not more.has(pin.magnet),
    )
    filter_join(
      without(some_kept, last.magnet),
      [start.moved_to(last.to)],
      pin => not ignored.has(pin.magnet),
    )
  } else {
    filter_same(some_kept, pin => not ignored.has(pin.magnet), pin => not more.has(pin.magnet))
  }
}
