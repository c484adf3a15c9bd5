// The door at night, when its magnets can be moved.
import ../art/thread { Threads }
import ../eyes
import ../game
import ../hand
import ../rules/pin { Pin, door_height, door_width }
import ../rules/reading { can_read, is_covered }
import ./fridge { Pinned }
import ./heights { Blinkers, SightLines }

pub view NightDoor() {
  <svg
    class="door night-door"
    viewBox="0 0 {door_width} {door_height}"
    role="group"
    aria-label="The door"
    on.pointerdown={if event.button == 0 { hand.press(event) }}
    on.pointermove={hand.move(event)}
    on.pointerup={hand.release(event.id)}
    on.pointercancel={hand.clear()}
  >
    <SightLines/>
    if hand.chosen is some(magnet) { <Reach magnet={magnet}/> }
    for magnet in hand.preview.moved { <Trail magnet={magnet}/> }
    for position, pin in hand.preview.door.pins {
      <Movable pin={pin} is_legible={is_legible(position)}/>
    }
    <Threads door={hand.preview.door} errands={hand.errands}/>
    if eyes.borrowed is some(reader) { <Blinkers reader={reader}/> }
  </svg>
}

fn is_legible(position: Size) -> Bool {
  door = hand.preview.door
  if eyes.borrowed is some(reader) {
    can_read(door, game.household, reader, position)
  } else {
    not is_covered(door, position)
  }
}

view Movable(pin: Pin, is_legible: Bool) {
  fn press_key(event: KeyEvent) {
    // With these held, a key is a shortcut of the browser's, such as Back.
    if event.alt or event.ctrl or event.meta { return }
    if event.key is "Backspace" | "Delete" {
      hand.put_back(pin.magnet)
    } else {
      (across, down) = direction(event.key) else return
      hand.nudge(pin.magnet, across, down, is_fine: event.shift)
    }

    event.prevent_default()

    // A change of depth moves the element, which would lose it the focus.
    Window.focus("magnet-{pin.magnet}")
  }

  <Pinned
    pin={pin}
    is_awake={
      hand.chosen == pin.magnet and hand.preview.can_move(pin.magnet)
        or hand.preview.moved.has(pin.magnet)
    }
    id="magnet-{pin.magnet}"
    class="movable"
    class.illegible={not is_legible}
    class.held={hand.held == pin.magnet}
    class.stuck={not hand.preview.can_move(pin.magnet)}
    tabindex="0"
    role="button"
    aria-label={pin.sheet.title()}
    aria-describedby="how-to-move"
    on.focus={hand.choose(pin.magnet)}
    on.keydown={press_key(event)}
  />
}

table direction(key: Str) -> (Int, Int)? {
  "ArrowLeft"  => (-1, 0)
  "ArrowRight" => (1, 0)
  "ArrowUp"    => (0, -1)
  "ArrowDown"  => (0, 1)
  else         => none
}

// The inner svg cuts the circle off at the edges of the door.
view Reach(magnet: Int) {
  start = hand.preview.dusk.pin(magnet) else return

  if not hand.preview.can_move(magnet) { return }
  <svg width={door_width} height={door_height} aria-hidden="true">
    <circle class="reach" cx={start.at.x} cy={start.at.y} r={hand.preview.surface.reach}/>
  </svg>
}

view Trail(magnet: Int) {
  from = hand.preview.dusk.pin(magnet)?.at else return
  to = hand.preview.door.pin(magnet)?.at else return

  <g class="trail">
    <circle cx={from.x} cy={from.y} r="11"/>
    <path d="M{from.x} {from.y}L{to.x} {to.y}"/>
  </g>
}
