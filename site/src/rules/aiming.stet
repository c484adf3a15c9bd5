// Turns a rough gesture into a slide that the night allows.
import ./geometry { Spot }
import ./night { Night, Slide, reach }

const search_step = 5
const nudge_step = 20

// The allowed slide that ends nearest to where the pointer wants the magnet. That makes a dragged
// magnet skirt around the other sheets, and stop at the end of its reach.
pub fn toward(night: Night, magnet: Int, wanted: Spot) -> Slide? {
  if night.allows(Slide { magnet, to: wanted }) { return Slide { magnet, to: wanted } }

  start = try night.dusk.pin(magnet)
  var best: Slide? = none
  for down in -reach..=reach by search_step {
    for across in -reach..=reach by search_step {
      to = start.at.plus(across, down)
      if best is some(rival) and wanted.squared_distance(rival.to) <= wanted.squared_distance(to) {
        continue
      }

      if night.allows(Slide { magnet, to }) { best = Slide { magnet, to } }
    }
  }

  best
}

// One step in a direction, or as many as it takes to get past the sheets that are in the way.
pub fn nudge(night: Night, magnet: Int, across: Int, down: Int) -> Slide? {
  pin = try night.door.pin(magnet)
  for distance in nudge_step..=2 * reach by search_step {
    slide = Slide { magnet, to: pin.at.plus(across * distance, down * distance) }
    if night.allows(slide) { return slide }
  }

  none
}
