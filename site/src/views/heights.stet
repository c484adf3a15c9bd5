// The height chart on the wall, which shows the band of the door that each person sees.
import ../art/people { Portrait, character_of }
import ../game
import ../rules/family { Reader }
import ../rules/pin { door_height, door_width }

// The person whose eyes the player is looking through.
pub var borrowed: Reader? = none

pub view HeightChart(is_night: Bool) {
  <div class="heights" role="group" aria-label="Who sees what">
    for lane, reader in Reader.all key lane {
      band = game.household.band(reader)
      <div
        class="band"
        class.inner={lane % 2 == 1}
        style.top="{percent(band.top)}%"
        style.height="{percent(band.bottom - band.top)}%"
        style.background-color={character_of(reader).shirt}
      ></div>
      <button
        class="plain"
        style.top="{percent(band.middle())}%"
        aria-label="See what {reader.title} sees"
        aria-pressed={@borrowed == reader}
        on.click={@borrowed = if @borrowed == reader { none } else { reader }}
      >
        <Portrait
          reader={reader}
          mood={if is_night and @borrowed != reader { :asleep } else { :calm }}
        />
        {reader.title}
      </button>
    }
  </div>
}

fn percent(height: Int) -> F64 { 100.0 * F64(height) / F64(door_height) }

// The edges of everyone's band, ruled across the door.
pub view SightLines() {
  for reader in Reader.all {
    band = game.household.band(reader)
    for y in [band.top, band.bottom] {
      if 0 < y < door_height {
        <path class="sight-line" d="M-10 {y}H{door_width}" stroke={character_of(reader).shirt}/>
      }
    }
  }
}

// Darkens all that one person can't see. It runs past the door's edges, and the fridge trims it.
pub view Blinkers(reader: Reader) {
  band = game.household.band(reader)

  <path class="blinker" d="M-99 {band.top}h999v-999h-999ZM-99 {band.bottom}h999v999h-999Z"/>
}
