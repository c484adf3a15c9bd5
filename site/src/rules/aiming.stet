// Turns a rough gesture into a slide that the night allows.
import ./geometry { Spot }
import ./night { Night, Slide }
import ./pin { Pin, door_height, door_width }

const search_step = 5
const nudge_step = 20

// The allowed slide that ends nearest to where the pointer wants the magnet. That makes a dragged
// magnet skirt around the other sheets, and stop at the end of its reach.
pub fn toward(night: Night, magnet: Int, wanted: Spot) -> Slide? {
  if night.allows(Slide { magnet, to: wanted }) { return Slide { magnet, to: wanted } }

  start = try night.dusk.pin(magnet)
  reach = night.surface.reach
  var best: Slide? = none
  for down in -reach..=reach by search_step {
    for across in -reach..=reach by search_step {
      to = start.at.plus(across, down)
      if best is some(rival) and wanted.squared_distance(rival.to) <= wanted.squared_distance(to) {
        continue
      }

      if night.allows(Slide { magnet, to }) { best = Slide { magnet, to } }
    }
  }

  best
}

// One step in a direction, or as many as it takes to get past the sheets that are in the way.
pub fn nudge(night: Night, magnet: Int, across: Int, down: Int) -> Slide? {
  pin = try night.door.pin(magnet)
  for distance in nudge_step..=2 * night.surface.reach by search_step {
    slide = Slide { magnet, to: pin.at.plus(across * distance, down * distance) }
    if night.allows(slide) { return slide }
  }

  none
}

// The smallest step in a direction. Sideways, that's to the next column that has room for the
// magnet, so it skirts around a sheet. Up or down, it stays in its column, and hops over one.
pub fn inch(night: Night, magnet: Int, across: Int, down: Int) -> Slide? {
  require across.abs() + down.abs() == 1
  claim if result is some(slide) { slide.magnet == magnet and night.allows(slide) }

  // A step toward an allowed spot gets nearer and doesn't pass it. So steps to its column, and then
  // along that, lead wherever a drag can go.
  claim every goal: Spot {
    if night.allows(Slide { magnet, to: goal }) and night.door.pin(magnet) is some(pin) {
      if (goal.x - pin.at.x) * across > 0 {
        result is some(slide) and is_on_the_way(pin.at.x, slide.to.x, goal.x)
      } else if goal.x == pin.at.x and (goal.y - pin.at.y) * down > 0 {
        result is some(slide)
          and slide.to.x == goal.x
          and is_on_the_way(pin.at.y, slide.to.y, goal.y)
      }
    }
  }

  pin = try night.door.pin(magnet)
  start = try night.dusk.pin(magnet)
  if across != 0 {
    for distance in 1..=door_width {
      invariant every goal: Spot {
        if 0 < (goal.x - pin.at.x) * across < distance {
          not night.allows(Slide { magnet, to: goal })
        }
      }

      wanted = pin.at.plus(across * distance, 0)
      if nearest_in_column(night, start, wanted) is some(slide) { return slide }
    }
  } else {
    for distance in 1..=door_height {
      invariant every goal: Spot {
        if goal.x == pin.at.x and 0 < (goal.y - pin.at.y) * down < distance {
          not night.allows(Slide { magnet, to: goal })
        }
      }

      slide = Slide { magnet, to: pin.at.plus(0, down * distance) }
      if night.allows(slide) { return slide }
    }
  }

  none
}

fn nearest_in_column(night: Night, start: Pin, wanted: Spot) -> Slide? {
  proved require night.dusk.pin(start.magnet) == start
  claim if result is some(slide) {
    slide.magnet == start.magnet and slide.to.x == wanted.x and night.allows(slide)
  } else {
    every to: Spot {
      if to.x == wanted.x { not night.allows(Slide { magnet: start.magnet, to }) }
    }
  }

  reach = night.surface.reach
  if (wanted.x - start.at.x).abs() > reach { return none }
  var best: Slide? = none
  for y in start.at.y - reach..=start.at.y + reach {
    invariant if best is none {
      every to: Spot {
        if to.x == wanted.x and to.y < y { not night.allows(Slide { magnet: start.magnet, to }) }
      }
    }

    if best is some(rival) and (rival.to.y - wanted.y).abs() <= (y - wanted.y).abs() { break }
    slide = Slide { magnet: start.magnet, to: Spot { ..wanted, y } }
    if night.allows(slide) { best = slide }
  }

  best
}

spec fn is_on_the_way(from: Int, step: Int, goal: Int) -> Bool {
  from < step <= goal or goal <= step < from
}
