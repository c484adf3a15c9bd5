// The refrigerator, and the things on it, whether or not they can be moved.
import ../art/sheet { MagnetArt, Patch, SheetArt }
import ../rules/geometry { Spot }
import ../rules/pin { Pin }
import ./heights { HeightChart }

pub view Fridge(is_night: Bool, children: view()) {
  <div class="appliance">
    <HeightChart is_night={is_night}/>
    <div class="fridge">children()</div>
  </div>
}

pub view Pinned(pin: Pin, is_awake: Bool = false, ...g) {
  tilt = F64(pin.magnet * 3 % 5 - 2) * 0.6
  <g class="pinned" transform="translate({pin.at.x} {pin.at.y})" ...>
    <g pointer-events="none">
      <SheetArt sheet={pin.sheet} tilt={tilt}/>
      <MagnetArt magnet={pin.magnet} is_awake={is_awake}/>
    </g>

    // The browser has to find the same sheet under a press as the rules do, so only the outline can
    // be pressed. It's half a unit off because a press is rounded to the nearest unit.
    <Patch
      area={pin.moved_to(Spot { x: 0, y: 0 }).outline()}
      fill="transparent"
      transform="translate(-0.5 -0.5)"
    />
  </g>
}
