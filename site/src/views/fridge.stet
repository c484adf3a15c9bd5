// The refrigerator, and the things on it, whether or not they can be moved.
import ../art/sheet { MagnetArt, SheetArt }
import ../rules/pin { Pin }
import ./heights { HeightChart }

pub view Fridge(is_night: Bool, children: view()) {
  <div class="appliance">
    <HeightChart is_night={is_night}/>
    <div class="fridge">children()</div>
  </div>
}

pub view Pinned(pin: Pin, is_awake: Bool = false, ...g) {
  tilt = F64(pin.magnet * 3 % 5 - 2) * 0.6
  <g class="pinned" transform="translate({pin.at.x} {pin.at.y})" ...>
    <SheetArt sheet={pin.sheet} tilt={tilt}/>
    <MagnetArt magnet={pin.magnet} is_awake={is_awake}/>
  </g>
}
