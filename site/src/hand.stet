// The magnet that the player has chosen, and the drag that's under way. Nothing here counts as a
// move until the magnet is let go.
import ./game
import ./gesture { Gesture }
import ./rules/aiming
import ./rules/geometry { Spot }
import ./rules/morning { forecast }
import ./rules/night { Slide }

data Drag { magnet: Int, from: Spot, gesture: Gesture, slide: Slide? = none }

pub var chosen: Int? = none
var drag: Drag? = none

pub live held = @drag?.magnet

// The night as it would be if the magnet were let go now.
pub live preview = if @drag?.slide is some(slide) { game.preview(slide) } else { game.tonight }
pub live errands = forecast(@preview.door, game.household)

pub fn choose(magnet: Int) {
  if @drag is none { @chosen = magnet }
}

pub fn press(event: PointerEvent) {
  if @drag is some(drag) and drag.gesture.pointer != event.id { return }
  clear()
  gesture = Gesture(event)
  pin = game.tonight.door.front_pin_at(gesture.pressed_at()) else return
  @chosen = pin.magnet
  if game.tonight.can_move(pin.magnet) {
    @drag = Drag { magnet: pin.magnet, from: pin.at, gesture }
  }
}

pub fn move(event: PointerEvent) {
  var current = @drag else return
  if current.gesture.pointer != event.id { return }
  (across, down) = current.gesture.follow(event) else return
  current.slide = aiming.toward(game.tonight, current.magnet, current.from.plus(across, down))
  @drag = current
}

pub fn release(pointer: Int) {
  current = @drag else return
  if current.gesture.pointer != pointer { return }
  @drag = none
  slide = current.slide else return
  game.slide(slide)
  @chosen = none
}

pub fn nudge(magnet: Int, across: Int, down: Int, is_fine: Bool) {
  if @drag is not none { return }
  @chosen = magnet
  step = if is_fine {
    aiming.inch(game.tonight, magnet, across, down)
  } else {
    aiming.nudge(game.tonight, magnet, across, down)
  }

  if step is some(slide) { game.slide(slide) }
}

pub fn can_put_back(magnet: Int) -> Bool { @drag is none and game.tonight.can_put_back(magnet) }

pub fn put_back(magnet: Int) {
  if not can_put_back(magnet) { return }
  @chosen = magnet
  game.put_back(magnet)
}

pub fn clear() {
  @drag = none
  @chosen = none
}
