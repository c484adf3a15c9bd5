// Where words show on the door, and where there's room to draw without hiding them.
import ../rules/door { Door }
import ../rules/geometry { Area, Spot }
import ../rules/pin { door_height, door_width }

// A tilted paper is drawn up to this far inside its outline, so letters can show under its edge.
const paper_inset = 4
const word_room = 2

// The boxes around the words, with a little room, less whatever the sheets in front of them hide.
pub fn words_in_sight(door: Door) -> List<Area> {
  claim holds_the_words(result, door, door.pins.size)

  var words = List<Area>()
  for position, pin in door.pins {
    invariant holds_the_words(words, door, position)

    words = uncovered(words, pin.outline().widened(-paper_inset))
    words.push(pin.writing().widened(word_room))
  }

  words
}

fn uncovered(areas: [Area], cover: Area) -> List<Area> {
  require cover.left < cover.right and cover.top < cover.bottom
  claim every spot: Spot {
    depth(result, spot) == if cover.has(spot) { 0 } else { depth(areas, spot) }
  }

  var parts = List<Area>()
  for area in areas { parts.extend(area.without(cover)) }

  parts
}

spec fn depth(areas: [Area], spot: Spot) -> Int { areas.count(area => area.has(spot)) }

// Of the first `count` sheets, each spot of writing that no other covers is in exactly one of the
// areas. In two, the holes that are cut in the threads would cancel out.
spec fn holds_the_words(areas: [Area], door: Door, count: Int) -> Bool {
  require 0 <= count <= door.pins.size

  every spot: Spot {
    every position in 0..count {
      is_bare = every front in position + 1..count { not door.pins[front].outline().has(spot) }
      if door.pins[position].writing().has(spot) and is_bare { depth(areas, spot) == 1 }
    }
  }
}

const directions: List<(Int, Int)> = [
  (0, -1), (0, 1), (-1, 0), (1, 0), (-1, -1), (1, -1), (-1, 1), (1, 1),
]

// The first of the wanted spots where this shape is clear of all that's taken, or else one nearby.
pub fn room_for(shape: Area, wanted: [Spot], taken: [Area]) -> Spot {
  claim every area in taken { not area.overlaps(shape.placed_at(result)) }

  for distance in 0..door_height by 2 {
    for (across, down) in directions {
      for start in wanted {
        spot = start.plus(across * distance, down * distance)
        placed = shape.placed_at(spot)
        if is_on_the_fridge(placed) and taken.all(area => not area.overlaps(placed)) { return spot }
      }
    }
  }

  panic("there are never words along the top of the door")
}

// The fridge has a margin around the door.
const fridge = Area { left: 0, top: 0, right: door_width, bottom: door_height }.widened(14)

fn is_on_the_fridge(area: Area) -> Bool { area.without(fridge).is_empty() }

pub fn is_in_the_open(spot: Spot, words: [Area]) -> Bool {
  fridge.has(spot) and not words.any(area => area.has(spot))
}
