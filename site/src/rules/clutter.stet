// Where the family sticks something new. They are hurried but not careless, so they only cover
// another sheet when there's no clear space nearby.
import ./door { Door, only_adds }
import ./family { Household, Reader }
import ./geometry { Area, Spot }
import ./pin { Pin, door_height, door_width }
import ./sheets { Sheet }

const search_step = 12
const elbow_room = 8

// Each cost is the square of how far someone would go out of their way to avoid it.
const cost_of_crowding = 170 * 170
const cost_of_covering = 500 * 500
const cost_of_wrong_height = 400 * 400

// This outweighs all the rest, so Pip only climbs down if there's no bare steel at his height.
const cost_of_leaving_the_stool = 100_000 * 100_000

// Returns false if none of the spots that it tries is bare steel.
pub fn stick_up(
  edit door: Door,
  sheet: Sheet,
  near: Spot,
  household: Household,
  reader: Reader,
) -> ignorable Bool {
  claim only_adds(old door, door)
  claim if result {
    door.pins.size == (old door).pins.size + 1 and door.pins.last()?.sheet == sheet
  } else {
    identical(door, old door) and every spot: Spot { not is_free(door, sheet, spot) }
  }

  var best: Spot? = none, lowest = 0
  for y in 0..door_height by search_step {
    invariant y % search_step == 0

    for x in 0..door_width by search_step {
      invariant x % search_step == 0
      invariant if best is some(spot) {
        door.grips(door.new_pin(sheet, spot))
      } else {
        every spot: Spot {
          spot.y > y or (spot.y == y and spot.x >= x) or not is_free(door, sheet, spot)
        }
      }

      pin = door.new_pin(sheet, Spot { x, y })
      detour = pin.center().squared_distance(near)
      if (best is not none and detour >= lowest) or not door.grips(pin) { continue }
      cost = detour + untidiness(door, pin, household, reader)
      if best is none or cost < lowest { (best, lowest) = (pin.at, cost) }
    }
  }

  best is some(spot) and door.put_up(sheet, spot)
}

fn untidiness(door: Door, pin: Pin, household: Household, reader: Reader) -> Int {
  room = pin.outline().widened(elbow_room)
  crowded = door.pins.count(other => room.overlaps(other.outline()))
  covered = door.pins.count(other => room.overlaps(other.writing_strip()))
  strip = pin.writing_strip()
  height_cost = if household.first_to_see(strip) == reader { 0 } else { cost_of_wrong_height }
  is_off_stool = household.is_on_stool(reader) and not household.sees(reader, strip)
  stool_cost = if is_off_stool { cost_of_leaving_the_stool } else { 0 }
  crowded * cost_of_crowding + covered * cost_of_covering + height_cost + stool_cost
}

// Whether this is one of the spots that are tried, and the sheet's magnet would grip there.
spec fn is_free(door: Door, sheet: Sheet, spot: Spot) -> Bool {
  spot.x % search_step == 0 and spot.y % search_step == 0 and door.grips(door.new_pin(sheet, spot))
}
