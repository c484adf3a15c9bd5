// The morning, when the player can only watch.
import icons { Icon }
import ../art/thread { Threads }
import ../eyes
import ../game
import ../playback
import ../rules/pin { door_height, door_width }
import ../story/week { Day }
import ../story/wording { listed }
import ./comic { Comic }
import ./fridge { Pinned }
import ./heights { Blinkers }
import ./navigation { heading_by_day, look_at_the_door, redo_night_before, unless_second_click }

pub view DayDoor() {
  live visit = if playback.current is some(errand) {
    game.today?.panels.get(errand)?.visit
  } else {
    none
  }

  live door = @visit?.door else game.this_week.door

  <svg
    class="door day-door"
    viewBox="0 0 {door_width} {door_height}"
    role="img"
    aria-label="The door"
  >
    for pin in @door.pins { <Pinned pin={pin}/> }
    if @visit is some(visit) {
      <Blinkers reader={visit.errand.reader}/>
      <Threads door={visit.door} errands={[visit.errand]}/>
    } else if eyes.borrowed is some(reader) {
      <Blinkers reader={reader}/>
    }
  </svg>
}

pub view DayDesk(day: Day) {
  is_over = playback.current is none

  <section class="pad" aria-label="Today's comic">
    <header>
      <h2 id={heading_by_day} tabindex="-1">"The Daily Door"</h2>
      <b>{day.weekday.title}</b>
    </header>
    <Comic panels={day.panels} shown={(playback.current else day.panels.size) + 1}/>
    <footer>
      <p class="clutter">
        if is_over and not day.clutter.is_empty() {
          "New on the door: {listed(day.clutter.map(paper => paper.title))}."
        }
      </p>
      <button class="ghost" on.click={redo_night_before(day.weekday)}>
        <Icon name={icons.undo_2}/>"Redo last night"
      </button>
      <button class.primary={is_over} on.click={unless_second_click(event, go_on)}>
        if not is_over {
          <Icon name={icons.fast_forward}/>"Skip ahead"
        } else if day.weekday == :sunday {
          <Icon name={icons.utensils}/>"Dinner time"
        } else {
          <Icon name={icons.moon}/>"Lights out"
        }
      </button>
    </footer>
  </section>
}

fn go_on() {
  if playback.current is not none { return playback.skip() }
  game.end_day()
  look_at_the_door()
}
