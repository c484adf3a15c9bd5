import ../rules/door { Door }
import ../rules/geometry { Spot }
import ../rules/pin { Pin }
import ../rules/reading { Errand }
import ./people { Head, character_of }

data Loop { at: Spot, radius: F64 }

// A thread from a note to its paper, with the face of whoever will read it.
pub view Thread(door: Door, errand: Errand) {
  who = character_of(errand.reader)
  (from, to) = (loop_on(door, errand.note_pin), loop_on(door, errand.paper_pin))
  yarn = "{ring(from)} {ring(to)} {slack_line(from, to)}"
  face = errand.note_pin.at.plus(if to.at.x > from.at.x { -46 } else { 46 }, -4)

  <g class="thread" data-reader={errand.reader.name} pointer-events="none">
    <path d={yarn} fill="none" stroke="#fff" stroke-width="7"/>
    <path class="yarn" d={yarn} fill="none" stroke={who.shirt} stroke-width="3.5"/>
    <g class="ink" transform="translate({face.x} {face.y}) scale(0.62)">
      <Head who={who} mood={:calm}/>
    </g>
  </g>
}

// The thread goes around the magnet. If that's under another sheet, it's tied beside the words.
fn loop_on(door: Door, pin: Pin) -> Loop {
  if door.front_pin_at(pin.at) == pin { return Loop { at: pin.at, radius: 19.0 } }
  Loop { at: Spot { x: pin.outline().left, y: pin.writing().top }, radius: 5.0 }
}

fn ring(around: Loop) -> Text {
  "M{around.at.x},{around.at.y}m0-{around.radius}a{around.radius},{around.radius},0,1,0,.1,0"
}

// The line bows upward and sideways, away from the words that hang below each magnet.
fn slack_line(from: Loop, to: Loop) -> Text {
  length = max(F64(from.at.squared_distance(to.at)).sqrt(), 1.0)
  side = if to.at.x > from.at.x { 1.0 } else { -1.0 }
  out_x = side * F64(to.at.y - from.at.y) / length
  out_y = side * F64(from.at.x - to.at.x) / length
  slack = 42.0 + 40.0 * out_x.abs()
  offsets = [(from.at, from.radius), (from.at, slack), (to.at, slack), (to.at, to.radius)]
  points = offsets.map(((spot, distance)) => {
    "{(F64(spot.x) + out_x * distance).round()} {(F64(spot.y) + out_y * distance).round()}"
  })

  "M{points[0]}C{points[1..].join(" ")}"
}
