// Sunday evening, drawn from what the week's errands really brought about.
import ../story/party { Party }
import ../story/scene { Figure, Mood }
import ./figures { FigureArt, Standing }
import ./lettering { Lettering }
import ./people { Person }
import ./staging { Bunting }

pub view Dinner(party: Party) {
  has_panel = not party.has(:invited)

  <svg class="dinner" viewBox="0 0 720 420" role="img" aria-label="Sunday dinner">
    <rect width="720" height="420" fill="#ffe3b3"/>
    <path d="M0 170H720" stroke="#fff4" stroke-width="340" stroke-dasharray="24"/>
    <rect class="ink" x="-5" y="350" width="730" height="80" fill="#c99a6b"/>
    if party.has(:remembered) { <Decorations/> }
    <Guests guests={party.guests().filter(guest => guest != :grandpa)}/>
    <Family party={party}/>
    <path class="ink" d="M70 330H86V385H70ZM634 330H650V385H634Z" fill="#8a5330"/>
    <path class="ink" d="M30 272H690L712 312V345H8V312ZM8 312H712" fill="#fffdf7"/>
    <path d="M9 332H711" stroke="#e8554e" stroke-width="12" stroke-dasharray="13"/>
    <Row figures={party.dishes()} y={306} size={dish_size} has_panel={has_panel}/>
    <Row figures={party.gifts()} y={410} size={gift_size} has_panel={has_panel}/>
    if not party.has(:dry_floor) { <Flood/> }
    if not party.has(:lights) { <Darkness/> }
    if has_panel { <Meanwhile/> }
  </svg>
}

view Decorations() {
  <Bunting y={0} flags={24}/>
  <path class="ink banner" d="M150 36H570L556 59 570 82H150L164 59Z" fill="#fffdf7"/>
  <Lettering text="Happy 80th, Lou!" x={360.0} y={46.0} height={26.0}/>
  for x in [70, 650] {
    <Standing x={x} y={130} size={100}><FigureArt figure={:balloons}/></Standing>
  }
}

// Where each guest goes, in the order that they were asked: the ends of the table, and then the
// counter behind it.
const seats: List<(Int, Int)> = [
  (650, 274), (70, 274), (530, 184), (190, 184), (410, 184), (310, 184), (610, 184), (110, 184),
  (680, 184), (40, 184),
]

view Guests(guests: [Figure]) {
  if guests.size > 2 {
    <rect class="ink" x="-5" y="184" width="730" height="166" fill="#7fa893"/>
  }
  for seat in reverse 0..guests.size {
    <Standing x={seats[seat].0} y={seats[seat].1} size={108}>
      <FigureArt figure={guests[seat]} mood={:glad}/>
    </Standing>
  }
}

view Family(party: Party) {
  mood = family_mood(party.has(:remembered), party.has(:invited))

  <Standing x={250} y={274} size={124}><Person who={:dad} mood={mood}/></Standing>
  <Standing x={470} y={274} size={120}><Person who={:mom} mood={mood}/></Standing>
  <Standing x={160} y={274} size={94}><Person who={:pip} mood={mood}/></Standing>
  <Standing x={562} y={274} size={100}><Person who={:josie} mood={mood}/></Standing>
  if party.has(:invited) {
    is_touched = party.has(:remembered) or party.has(:cake)
    <Standing x={360} y={274} size={140}>
      <FigureArt figure={:grandpa} mood={if is_touched { :glad } else { :glum }}/>
    </Standing>
  } else {
    <path
      class="ink empty-chair"
      d="M326 274V196q34-18 68 0V274H385V210H365V274H355V210H335V274Z"
      fill="#b9805c"
    />
  }
}

table family_mood(is_remembered: Bool, is_invited: Bool) -> Mood {
  true  | true  => :glad
  true  | false => :puzzled
  false | _     => :calm
}

const dish_size = 76
const gift_size = 74
const most_in_a_row = 7

// The "Meanwhile..." panel reaches this far left, with its tilt and its border.
const panel_left = 548

// The middle of each dish on the table, or each present on the floor.
fn places_in_row(count: Size, has_panel: Bool) -> List<Int> {
  spec width = max(dish_size, gift_size)
  claim result.size == count

  // Each is inside the picture, and clear of the panel and of the one before it.
  claim if count <= most_in_a_row {
    every i, x in result {
      0 <= x - width / 2
        and x + width / 2 <= if has_panel { panel_left } else { 720 }
        and (i == 0 or result[i - 1] + width <= x)
    }
  }

  // A row that would reach the panel moves left, and closes up if it has to.
  (left, right) = (14, if has_panel { panel_left - 2 } else { 706 })
  half_step = min(46, (right - left) / max(2 * count, 1))
  middle = min(360, right - count * half_step)
  List.filled_by(count, i => middle + (2 * i + 1 - count) * half_step)
}

view Row(figures: [Figure], y: Int, size: Int, has_panel: Bool) {
  places = places_in_row(figures.size, has_panel)

  for i, figure in figures key i {
    <Standing x={places[i]} y={y} size={size}>
      <g class="brought"><FigureArt figure={figure}/></g>
    </Standing>
  }
}

view Flood() {
  <path class="ink flood" d="M-40 384q20-12 40 0{"t40 0".repeat(19)}V430H-40Z" fill="#4aa8e8b0"/>
}

view Darkness() {
  <radialGradient id="candlelight" cy="0.58" r="0.62">
    <stop offset="0.2" stop-color="#ffb02f" stop-opacity="0.1"/>
    <stop offset="1" stop-color="#14152e" stop-opacity="0.85"/>
  </radialGradient>
  <rect class="darkness" x="-5" y="-5" width="730" height="430" fill="url(#candlelight)"/>
}

// Grandpa at home, with a candle in a muffin.
view Meanwhile() {
  <g class="ink meanwhile" transform="translate(556 290) rotate(3)">
    <rect width="156" height="118" fill="#b9c6de" stroke-width="3"/>
    <Lettering text="Meanwhile..." x={78.0} y={8.0} height={12.0}/>
    <Standing x={56} y={117} size={100}><Person who={:grandpa} mood={:glum}/></Standing>
    <path d="M110 102H134L131 117H113ZM107 102c0-18 30-18 30 0Z" fill="#d9924a"/>
    <path d="M122 88V76q-7-3 0-11 7 8 0 11" fill="#ffb02f"/>
  </g>
}
