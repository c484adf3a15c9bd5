// Where the family sticks something new. They are hurried but not careless, so they only cover
// another sheet when there's no clear space nearby.
import ./door { Door, only_adds }
import ./family { Reader, first_to_see }
import ./geometry { Area, Spot }
import ./pin { Pin, door_height, door_width }
import ./sheets { Sheet }

const search_step = 12
const elbow_room = 8

// Each cost is the square of how far someone would go out of their way to avoid it.
const cost_of_crowding = 170 * 170
const cost_of_covering = 500 * 500
const cost_of_wrong_height = 400 * 400

// Returns false if there's no bare steel left for a magnet.
pub fn stick_up(edit door: Door, sheet: Sheet, near: Spot, reader: Reader) -> ignorable Bool {
  claim only_adds(old door, door)

  var best: Spot? = none, lowest = Int.max_value()
  for y in 0..door_height by search_step {
    for x in 0..door_width by search_step {
      pin = door.new_pin(sheet, Spot { x, y })
      detour = pin.center().squared_distance(near)
      if detour >= lowest or not door.grips(pin) { continue }
      cost = detour + untidiness(door, pin, reader)
      if cost < lowest { (best, lowest) = (pin.at, cost) }
    }
  }

  best is some(spot) and door.put_up(sheet, spot)
}

fn untidiness(door: Door, pin: Pin, reader: Reader) -> Int {
  room = pin.outline().widened(elbow_room)
  crowded = door.pins.count(other => room.overlaps(other.outline()))
  covered = door.pins.count(other => room.overlaps(other.writing_strip()))
  height_cost = if first_to_see(pin.writing_strip()) == reader { 0 } else { cost_of_wrong_height }
  crowded * cost_of_crowding + covered * cost_of_covering + height_cost
}
