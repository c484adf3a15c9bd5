// The height chart on the wall, which shows the band of the door that each person sees.
import ../art/people { Portrait, character_of }
import ../eyes
import ../game
import ../rules/family { Household, Reader }
import ../rules/pin { door_height, door_width }

pub view HeightChart(is_night: Bool) {
  household = game.household

  <div
    class="heights"
    class.crowded={household == :pip_on_stool}
    role="group"
    aria-label="Who sees what"
  >
    for reader in household.tallest_first() {
      band = household.band(reader)
      if household.is_home(reader) {
        <div
          class="band"
          class.inner={reader is :mom | :pip}
          class.raised={household.is_on_stool(reader)}
          style.top="{percent(band.top)}%"
          style.height="{percent(band.bottom - band.top)}%"
          style.background-color={character_of(reader).shirt}
        ></div>
      }
      <FaceButton household={household} reader={reader} is_night={is_night}/>
    }
  </div>
}

view FaceButton(household: Household, reader: Reader, is_night: Bool) {
  is_home = household.is_home(reader)

  <button
    class="plain"
    style.top="{percent(face_height(household, reader))}%"
    aria-label={if is_home { "See what {reader.title} sees" } else { "{reader.title} is away" }}
    aria-pressed={eyes.borrowed == reader}
    disabled={not is_home}
    on.click={eyes.borrow_or_give_back(reader)}
  >
    <Portrait
      reader={reader}
      mood={if is_night and eyes.borrowed != reader { :asleep } else { :calm }}
    />
    if household.is_on_stool(reader) { <Stool/> }
    {reader.title}
    if not is_home { <span class="away">"away"</span> }
  </button>
}

// A face is at the middle of its band, except that the others make room for Pip and his stool.
fn face_height(household: Household, reader: Reader) -> Int {
  match (household, reader) {
    (:pip_on_stool, :dad) => 55
    (:pip_on_stool, :mom) => 375
    (:pip_on_stool, :josie) => 530
    else => household.band(reader).middle()
  }
}

view Stool() {
  <svg class="ink stool" viewBox="0 0 76 30" role="img" aria-label="The step stool">
    <path d="M17 9 11 29H20L24 22H52L56 29H65L59 9Z" fill="#c99a6b"/>
    <rect x="9" y="1" width="58" height="9" rx="4" fill="#e8554e"/>
  </svg>
}

fn percent(height: Int) -> F64 { 100.0 * F64(height) / F64(door_height) }

// The edges of everyone's band, ruled across the door.
pub view SightLines() {
  for reader in Reader.all.filter(reader => game.household.is_home(reader)) {
    band = game.household.band(reader)
    for y in [band.top, band.bottom] {
      if 0 < y < door_height {
        <path class="sight-line" d="M-10 {y}H{door_width}" stroke={character_of(reader).shirt}/>
      }
    }
  }
}

// Darkens all that one person can't see. It runs past the door's edges, and the fridge trims it.
pub view Blinkers(reader: Reader) {
  band = game.household.band(reader)

  <path class="blinker" d="M-99 {band.top}h999v-999h-999ZM-99 {band.bottom}h999v999h-999Z"/>
}
