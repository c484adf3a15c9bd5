// What the family would make of the door as it stands.
import ../art/people { Portrait }
import ../rules/door { Door }
import ../rules/family { Household }
import ../rules/reading { Errand }
import ../story/wording { why_it_stays_up }

pub view Forecast(door: Door, household: Household, errands: [Errand]) {
  <ul class="forecast" aria-label="What they'll do in the morning">
    for errand in errands key errand.note_pin.magnet {
      <li class.mixed-up={errand.mix_up() is not none}>
        <Portrait reader={errand.reader}/>
        <span>
          "{errand.reader.title}: "
          <mark>{errand.note.verb.words()}</mark>
          " → "
          <span class="target">{errand.paper.title}</span>
        </span>
      </li>
    }
    for position, pin in door.pins {
      :note(note) = pin.sheet else continue
      if errands.any(errand => errand.note_pin.magnet == pin.magnet) { continue }
      <li class="unread">
        <span>
          "Nobody: " <mark>{note.verb.words()}</mark>
          " {why_it_stays_up(door, household, position)}"
        </span>
      </li>
    }
  </ul>
}
