// The magnet that the player has chosen, and the drag that's under way. Nothing here counts as a
// move until the magnet is let go.
import ./game
import ./rules/aiming
import ./rules/geometry { Spot }
import ./rules/morning { forecast }
import ./rules/night { Slide }

// A press that wanders less than this far is a tap, and doesn't use up a magnet.
const tap_distance = 8

data Drag { pointer: Int, magnet: Int, from: Spot, pressed_at: Spot, slide: Slide? = none }

pub var chosen: Int? = none
var drag: Drag? = none

pub live held = @drag?.magnet

// The night as it would be if the magnet were let go now.
pub live preview = if @drag?.slide is some(slide) { game.preview(slide) } else { game.tonight }
pub live errands = forecast(@preview.door, game.household)

pub fn choose(magnet: Int) {
  if @drag is none { @chosen = magnet }
}

pub fn press(pointer: Int, at: Spot) {
  if @drag is some(drag) and drag.pointer != pointer { return }
  clear()
  pin = game.tonight.door.front_pin_at(at) else return
  @chosen = pin.magnet
  if game.tonight.can_move(pin.magnet) {
    @drag = Drag { pointer, magnet: pin.magnet, from: pin.at, pressed_at: at }
  }
}

pub fn move(pointer: Int, to: Spot) {
  current = @drag else return
  if current.pointer != pointer { return }
  is_tap = current.pressed_at.squared_distance(to) < tap_distance * tap_distance
  if is_tap and current.slide is none { return }
  wanted = current.from.plus(to.x - current.pressed_at.x, to.y - current.pressed_at.y)
  @drag = Drag { ..current, slide: aiming.toward(game.tonight, current.magnet, wanted) }
}

pub fn release(pointer: Int) {
  current = @drag else return
  if current.pointer != pointer { return }
  @drag = none
  slide = current.slide else return
  game.slide(slide)
  @chosen = none
}

pub fn nudge(magnet: Int, across: Int, down: Int, is_fine: Bool) {
  if @drag is not none { return }
  @chosen = magnet
  step = if is_fine {
    aiming.inch(game.tonight, magnet, across, down)
  } else {
    aiming.nudge(game.tonight, magnet, across, down)
  }

  if step is some(slide) { game.slide(slide) }
}

pub fn can_put_back(magnet: Int) -> Bool { @drag is none and game.tonight.can_put_back(magnet) }

pub fn put_back(magnet: Int) {
  if not can_put_back(magnet) { return }
  @chosen = magnet
  game.put_back(magnet)
}

pub fn clear() {
  @drag = none
  @chosen = none
}
