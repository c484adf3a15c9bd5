// A sheet is drawn with its magnet at the origin.
import ../rules/geometry { Area, Spot }
import ../rules/pin { Pin }
import ../rules/sheets { Sheet, Stock, Verb }
import ./figures { FigureArt, Standing, picture_on }
import ./lettering { Lettering }

// What's left inside a box for the thickness of the lines that are drawn along its edges.
const edge_room = 0.6
const letter_room = 1.0

// The rules treat a sheet as upright, so only the paper takes the tilt, and the words stay level.
pub view SheetArt(sheet: Sheet, tilt: F64 = 0.0) {
  pin = Pin { magnet: 0, sheet, at: Spot { x: 0, y: 0 } }

  <g class="ink">
    <g class="paper" transform={tilted_within(pin, tilt)}>
      <g class="shade" transform="translate(2 4)"><Patch area={pin.outline()} class="shadow"/></g>
      <Patch area={pin.outline()} class="stock" fill={color(sheet)}/>
      <Trim stock={sheet.stock()} edge={pin.outline()}/>
      if sheet is :paper(paper) {
        base = pin.writing().top - 2
        <Standing x={0} y={base} size={base - 7}><FigureArt figure={picture_on(paper)}/></Standing>
      }
    </g>
    <Words text={sheet.writing()} area={pin.writing()} height={F64(sheet.letter_height())}/>
  </g>
}

// Turns a paper about its middle, and shrinks it until its corners are back inside its outline.
// Otherwise they could hide words that the rules count as clear.
fn tilted_within(pin: Pin, degrees: F64) -> Text {
  (width, height) = (F64(pin.outline().width()), F64(pin.outline().height()))
  lean = degrees.abs().to_radians().sin()
  scale = min(
    (width - 2.0 * edge_room) / (width + height * lean),
    (height - 2.0 * edge_room) / (height + width * lean),
  )

  middle = pin.center().y
  "translate(0 {middle}) rotate({degrees}) scale({scale}) translate(0 {-middle})"
}

pub view Patch(area: Area, ...rect) {
  <rect x={area.left} y={area.top} width={area.width()} height={area.height()} .../>
}

view Words(text: Str, area: Area, height: F64) {
  for row, line in text.split('/').list() key row {
    <Lettering
      text={line}
      x={0.0}
      y={F64(area.top + 10 + row * 20) - height / 2.0}
      height={height}
      max_width={F64(area.width()) - 2.0 * letter_room}
    />
  }
}

// What tells one kind of paper from another at a glance.
view Trim(stock: Stock, edge: Area) {
  <g stroke="none">
    match stock {
      :note => <Patch area={Area { ..edge, bottom: edge.top + 22 }} fill="#0000000d"/>
      :bill => <Patch area={Area { ..edge, bottom: edge.top + 20 }} fill="#5c7fa8"/>
      :leaf => <Patch area={Area { ..edge, bottom: edge.top + 22 }} fill="#d9534a"/>
      :photo => <Patch area={Area { ..edge.widened(-8), bottom: edge.bottom - 49 }} fill="#a9d6e5"/>
      :card => <path
        d="M{edge.left} 10H{edge.right}M{edge.left} 78H{edge.right}M{edge.left} 98H{edge.right}"
        stroke="#b5cde6"
        stroke-width="1"
      />
      :clipping => <Patch
        area={edge.widened(-4)}
        fill="none"
        stroke="#9a917f"
        stroke-width="1"
        stroke-dasharray="5 4"
      />
      :invitation => <Patch
        area={edge.widened(-4)}
        fill="none"
        stroke="#d3a029"
        stroke-width="3"
        stroke-dasharray="0 7"
      />
      :drawing => {
        <path
          d="M-68 78l9-9 5 9 9-9 5 9 9-8 60 8 9-9 5 9 9-9 5 9 9-8"
          stroke="#7cc265"
          stroke-width="3"
          fill="none"
        />
        <circle
          cx="-56"
          cy="9"
          r="10"
          fill="#ffd23f"
          stroke="#ffd23f"
          stroke-width="12"
          stroke-dasharray="2 5.85"
          stroke-linecap="butt"
        />
      }
    }
  </g>
}

table color(sheet: Sheet) -> Literal {
  :note(_)                                => "#ffe873"
  :paper(:final_notice)                   => "#ffd6d2"
  :paper(:menu) or :paper(:blower) or :paper(:binoculars) => "#efe9da"
  :paper(:slide_show) or :paper(:pirates) => "#f3e8ff"
  :paper(:lemon_cake)                     => "#fbf0d3"
  :paper(_)                               => "#fffdf7"
}

const magnet_colors: List<Literal> = [
  "#e8554e", "#3d8bd9", "#f59f2f", "#52b069", "#a66bd4", "#f27bb0", "#27b5b0",
]

// A button, a star, a heart, a flower and an apple.
const magnet_shapes: List<Literal> = [
  "M-12 0a12 12 0 1 0 24 0a12 12 0 1 0-24 0",
  "M0-14 5-6 14-4 8 3 9 12 0 9-9 12-8 3-14-4-5-6Z",
  "M0 13C-23-2-9-19 0-7 9-19 23-2 0 13Z",
  "M-6-6C-9-16 9-16 6-6 16-9 16 9 6 6 9 16-9 16-6 6-16 9-16-9-6-6Z",
  "M0-7C15-16 17 15 0 12-17 15-15-16 0-7L3-14",
]

pub view MagnetArt(magnet: Int, is_awake: Bool = false) {
  shape = magnet_shapes[magnet % magnet_shapes.size]

  <g class="ink magnet">
    <path class="shadow" d={shape} transform="translate(1 3)"/>
    <path d={shape} fill={magnet_colors[magnet % magnet_colors.size]}/>
    if is_awake {
      <path d="M-4-5a4 4.5 0 1 0 .1 0M4-5a4 4.5 0 1 0 .1 0" fill="#fff" stroke-width="1"/>
      <path d="M-3 0h.1M5 0h.1" stroke-width="3.4"/>
    } else {
      <path d="M-6 0Q-6-4-3-4" stroke="#fffc" fill="none"/>
    }
  </g>
}
