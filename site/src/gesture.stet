// Tells a tap from a drag, and measures the drag. It follows the pointer across the window and not
// the door, which can move or grow under a pointer that's still, as when a scrollbar goes away.
import ./rules/geometry { Spot }
import ./rules/pin { door_height, door_width }

// A press that stays less than this many pixels from where it began is a tap.
const tap_distance = 10.0

pub type Gesture {
  pub readonly pointer: Int,
  // Where the press began, in the window's pixels and in the door's units.
  in_window: (F64, F64),
  on_door: (F64, F64),
  // This is none until the press becomes a drag. It then stays the same, so that the sheet can't
  // jump, and is back where it began when the pointer is.
  units_per_pixel: F64? = none,
}

// The events are those of the door's own element.
pub fn Gesture.new(press: PointerEvent) -> Gesture {
  scale = scale_at(press)
  Gesture {
    pointer: press.id,
    in_window: (press.client_x, press.client_y),
    on_door: (press.x * scale, press.y * scale),
  }
}

pub fn Gesture.pressed_at(self) -> Spot { nearest_spot(@on_door.0, @on_door.1) }

// How far across and down the door the pointer has dragged, or none while it's only a tap.
pub fn Gesture.follow(edit self, move: PointerEvent) -> (Int, Int)? {
  (across, down) = (move.client_x - @in_window.0, move.client_y - @in_window.1)
  if @units_per_pixel is none and across * across + down * down >= tap_distance * tap_distance {
    @units_per_pixel = scale_at(move)
  }

  scale = try @units_per_pixel
  (from, to) = (@pressed_at(), nearest_spot(@on_door.0 + across * scale, @on_door.1 + down * scale))
  (to.x - from.x, to.y - from.y)
}

fn scale_at(event: PointerEvent) -> F64 { F64(door_width) / event.width }

fn nearest_spot(x: F64, y: F64) -> Spot {
  Spot {
    x: x.round().to_int_clamped(-door_width, 2 * door_width),
    y: y.round().to_int_clamped(-door_height, 2 * door_height),
  }
}
