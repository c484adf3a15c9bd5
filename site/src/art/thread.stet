import ../rules/door { Door }
import ../rules/geometry { Area, Spot }
import ../rules/pin { Pin }
import ../rules/reading { Errand }
import ./clearing { is_in_the_open, room_for, words_in_sight }
import ./people { Head, character_of }

data Loop { at: Spot, radius: Int }

// The room that the ring takes up, with the thickness of its yarn.
fn Loop.area(self) -> Area {
  Area { left: @at.x, top: @at.y, right: @at.x, bottom: @at.y }.widened(@radius + 3)
}

const face_shape = Area { left: -23, top: -22, right: 23, bottom: 16 }

// The threads lie over the sheets, but are cut away wherever they would cross words.
pub view Threads(door: Door, errands: [Errand]) {
  words = words_in_sight(door)
  holes = words.map(area => "M{area.left} {area.top}H{area.right}V{area.bottom}H{area.left}Z")

  <clipPath id="around-the-words">
    <path d="M-99-99H999V999H-99Z{holes.join("")}" clip-rule="evenodd"/>
  </clipPath>
  <g class="threads" clip-path="url(#around-the-words)" pointer-events="none">
    for errand in errands key errand.note_pin.magnet {
      <Thread door={door} errand={errand} words={words}/>
    }
  </g>
}

// A thread from a note to its paper, with the face of whoever will read it.
view Thread(door: Door, errand: Errand, words: [Area]) {
  who = character_of(errand.reader)
  (from, to) = (loop_on(door, errand.note_pin, words), loop_on(door, errand.paper_pin, words))
  yarn = "{ring(from)} {ring(to)} {slack_line(from, to, words)}"
  face = face_on(errand.note_pin, from, to, words)

  <g class="thread" data-reader={errand.reader.name}>
    <path d={yarn} fill="none" stroke="#fff" stroke-width="7"/>
    <path class="yarn" d={yarn} fill="none" stroke={who.shirt} stroke-width="3.5"/>
    <g class="ink" transform="translate({face.x} {face.y}) scale(0.62)">
      <Head who={who} mood={:calm}/>
    </g>
  </g>
}

// The thread goes around the magnet. If that's under another sheet, it's tied beside the words.
fn loop_on(door: Door, pin: Pin, words: [Area]) -> Loop {
  if door.front_pin_at(pin.at) == pin { return Loop { at: pin.at, radius: 19 } }
  edges = [pin.outline().left, pin.outline().right].map(x => Spot { x, y: pin.writing().top })
  knot = Loop { at: Spot { x: 0, y: 0 }, radius: 5 }
  Loop { ..knot, at: room_for(knot.area(), edges, words) }
}

// The face goes on a top corner of the note, away from the thread if there's room there.
fn face_on(note: Pin, from: Loop, to: Loop, words: [Area]) -> Spot {
  away = if to.at.x > from.at.x { -46 } else { 46 }
  corners = [note.at.plus(away, -4), note.at.plus(-away, -4)]
  room_for(face_shape, corners, words + [from.area(), to.area()])
}

fn ring(around: Loop) -> Text {
  "M{around.at.x},{around.at.y}m0-{around.radius}a{around.radius},{around.radius},0,1,0,.1,0"
}

// The ways that a line can hang, best first, by the angle at which it leaves each ring.
const bows = [90.0, 45.0, 15.0, -15.0, -45.0, -90.0]

// The line hangs whichever way leaves the least of it hidden.
fn slack_line(from: Loop, to: Loop, words: [Area]) -> Text {
  curves = bows.map(degrees => bowed(from, to, degrees))
  curve = curves.first_where(curve => hidden(curve, words) == 0)
    else curves.min_by(curve => hidden(curve, words))
    else panic("there are several bows")
  points = curve.map(point => "{point.x} {point.y}")
  "M{points[0]}C{points[1..].join(" ")}"
}

// The four points of a Bézier curve. A positive angle bows it upward and sideways, away from the
// words that hang below each magnet.
fn bowed(from: Loop, to: Loop, degrees: F64) -> List<Spot> {
  length = max(F64(from.at.squared_distance(to.at)).sqrt(), 1.0)
  (along_x, along_y) = (F64(to.at.x - from.at.x) / length, F64(to.at.y - from.at.y) / length)
  side = if to.at.x > from.at.x { 1.0 } else { -1.0 }
  (out, ahead) = (side * degrees.to_radians().sin(), degrees.to_radians().cos())
  slack = 42.0 + 40.0 * along_y.abs()
  offsets = [
    (from.at, F64(from.radius), ahead),
    (from.at, slack, ahead),
    (to.at, slack, -ahead),
    (to.at, F64(to.radius), -ahead),
  ]
  offsets.map(
    ((spot, distance, forward)) => spot.plus(
      rounded((along_x * forward + along_y * out) * distance),
      rounded((along_y * forward - along_x * out) * distance),
    )
  )
}

fn rounded(number: F64) -> Int {
  number.round().to_int() else panic("the door isn't that large")
}

// How many of some points along the curve can't be seen.
fn hidden(curve: [Spot], words: [Area]) -> Int {
  steps = 40
  whole = steps * steps * steps
  var count = 0
  for done in 0..=steps {
    left = steps - done
    weights = [
      left * left * left,
      3 * left * left * done,
      3 * left * done * done,
      done * done * done,
    ]
    var x = 0, y = 0
    for i, point in curve {
      (x, y) = (x + point.x * weights[i], y + point.y * weights[i])
    }

    if not is_in_the_open(Spot { x: x / whole, y: y / whole }, words) { count += 1 }
  }

  count
}
