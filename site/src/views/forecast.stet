// What the family would make of the door as it stands.
import ../art/people { Head, Portrait, character_of }
import ../rules/door { Door }
import ../rules/geometry { Spot }
import ../rules/reading { Errand, is_covered }

// A thread from a note's magnet to its paper's, with the face of whoever will read it.
pub view Thread(errand: Errand) {
  who = character_of(errand.reader)
  (from, to) = (errand.note_pin.at, errand.paper_pin.at)

  <g class="thread" data-reader={errand.reader.name}>
    <path d={loops(from, to)} fill="none" stroke="#fff" stroke-width="7"/>
    <path class="yarn" d={loops(from, to)} fill="none" stroke={who.shirt} stroke-width="3.5"/>
    <g
      class="ink"
      transform="translate({from.x + if to.x > from.x { -46 } else { 46 }} {from.y - 4}) scale(0.62)"
    >
      <Head who={who} mood={:calm}/>
    </g>
  </g>
}

const loop_radius = 19.0

// A loop around each magnet, and a slack line between them.
fn loops(from: Spot, to: Spot) -> Text {
  length = max(F64(from.squared_distance(to)).sqrt(), 1.0)

  // The line bows upward and sideways, away from the words that hang below each magnet.
  side = if to.x > from.x { 1.0 } else { -1.0 }
  (out_x, out_y) = (side * F64(to.y - from.y) / length, side * F64(from.x - to.x) / length)
  slack = 42.0 + 70.0 * out_x.abs()
  points = [(from, loop_radius), (from, slack), (to, slack), (to, loop_radius)].map(
    ((spot, distance)) => {
      "{(F64(spot.x) + out_x * distance).round()} {(F64(spot.y) + out_y * distance).round()}"
    }
  )
  "{ring(from)} {ring(to)} M{points[0]}C{points[1..].join(" ")}"
}

fn ring(around: Spot) -> Text {
  "M{around.x},{around.y}m0-{loop_radius}a{loop_radius},{loop_radius},0,1,0,.1,0"
}

pub view Forecast(door: Door, errands: [Errand]) {
  <ul class="forecast" aria-label="What they'll do in the morning">
    for errand in errands key errand.note_pin.magnet {
      <li class.mixed-up={errand.mix_up() is not none}>
        <Portrait reader={errand.reader}/>
        <span>
          "{errand.reader.title}: "
          <mark>{errand.note.verb.words()}</mark>
          " → "
          <span class="target">{errand.paper.title}</span>
        </span>
      </li>
    }
    for position, pin in door.pins {
      :note(note) = pin.sheet else continue
      if errands.any(errand => errand.note_pin.magnet == pin.magnet) { continue }
      <li class="unread">
        <span>
          "Nobody: " <mark>{note.verb.words()}</mark>
          if is_covered(door, position) { " is covered" } else { " has no paper in view" }
        </span>
      </li>
    }
  </ul>
}
