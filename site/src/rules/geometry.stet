// Points and boxes on the door. They are in whole units, and y grows downward.
import json { Json }

pub data Spot { x: Int, y: Int }
Spot is Json

pub data Area { left: Int, top: Int, right: Int, bottom: Int }

// Distances are only ever compared, so they stay squared, and exact.
pub fn Spot.squared_distance(self, other: Spot) -> Int {
  (@x - other.x) * (@x - other.x) + (@y - other.y) * (@y - other.y)
}

pub fn Spot.plus(self, x: Int, y: Int) -> Spot { Spot { x: @x + x, y: @y + y } }

pub fn Area.width(self) -> Int { @right - @left }

pub fn Area.height(self) -> Int { @bottom - @top }

// Areas that only share an edge don't overlap.
pub fn Area.overlaps(self, other: Area) -> Bool {
  @left < other.right and other.left < @right and @top < other.bottom and other.top < @bottom
}

pub fn Area.has(self, spot: Spot) -> Bool { @left <= spot.x < @right and @top <= spot.y < @bottom }

pub fn Area.widened(self, margin: Int) -> Area {
  Area {
    left: @left - margin,
    top: @top - margin,
    right: @right + margin,
    bottom: @bottom + margin,
  }
}

// For an area that's given around the origin.
pub fn Area.placed_at(self, spot: Spot) -> Area {
  Area {
    left: @left + spot.x,
    top: @top + spot.y,
    right: @right + spot.x,
    bottom: @bottom + spot.y,
  }
}

// What's left above, below and to each side of the cover. No spot is in two of the parts.
pub fn Area.without(self, cover: Area) -> List<Area> {
  require cover.left < cover.right and cover.top < cover.bottom
  claim every spot: Spot {
    result.count(part => part.has(spot)) == if @has(spot) and not cover.has(spot) { 1 } else { 0 }
  }

  if not @overlaps(cover) { return [self] }
  beside = Area { ..self, top: max(@top, cover.top), bottom: min(@bottom, cover.bottom) }
  var parts = List<Area>()
  if @top < cover.top { parts.push(Area { ..self, bottom: cover.top }) }
  if cover.bottom < @bottom { parts.push(Area { ..self, top: cover.bottom }) }
  if @left < cover.left { parts.push(Area { ..beside, right: cover.left }) }
  if cover.right < @right { parts.push(Area { ..beside, left: cover.right }) }
  parts
}

// The rules about covering all rest on `overlaps`, so this checks that it misses nothing.
pub proof fn sharing_a_spot_is_overlapping(first: Area, second: Area, spot: Spot) {
  claim if first.has(spot) and second.has(spot) { first.overlaps(second) }
}

// It invents nothing either. Areas that overlap share the top left corner of what they have in
// common, unless one of them is empty.
pub proof fn overlapping_is_sharing_a_spot(first: Area, second: Area) {
  require first.left < first.right and first.top < first.bottom
  require second.left < second.right and second.top < second.bottom

  spec corner = Spot { x: max(first.left, second.left), y: max(first.top, second.top) }
  claim if first.overlaps(second) { first.has(corner) and second.has(corner) }
}
