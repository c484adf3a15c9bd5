// What sits beside the door at night.
import icons { Icon }
import ../art/sheet { MagnetArt }
import ../game
import ../hand
import ../story/hints { first_advice }
import ../story/twist { Weekday }
import ../story/wording { capitalized, magnets_in_words, what_it_goes_with, who_can_read }
import ./forecast { Forecast }
import ./navigation { heading_after_dark, heading_by_day, unless_second_click }

pub view NightDesk(tomorrow: Weekday) {
  <section class="pad" aria-label="Tonight">
    <header>
      <h2 id={heading_after_dark} tabindex="-1">"{tomorrow.title}, 3 a.m."</h2>
      <MagnetsLeft/>
    </header>
    <p class="advice" id="how-to-move" role="status"><Advice/></p>
    <Forecast door={hand.preview.door} household={game.household} errands={hand.errands}/>
    <footer class="night-buttons">
      <button disabled={game.tonight.moved.is_empty()} on.click={game.undo()}>
        <Icon name={icons.undo_2}/>"Undo"
      </button>
      <PutBack/>
      <button class="primary" on.click={unless_second_click(event, wake_the_family)}>
        <Icon name={icons.sunrise}/>"Let morning come"
      </button>
    </footer>
  </section>
}

view PutBack() {
  <button
    disabled={not (hand.chosen is some(magnet) and hand.can_put_back(magnet))}
    on.click={if hand.chosen is some(magnet) { hand.put_back(magnet) }}
  >
    <Icon name={icons.magnet}/>"Put it back"
  </button>
}

view Advice() {
  door = hand.preview.door

  if door.pins.find_where(pin => pin.magnet == hand.chosen) is some(position) {
    pin = door.pins[position]
    <b>"{capitalized(pin.sheet.title())}: "</b>
    "{who_can_read(door, game.household, position, hand.errands)} "
    if hand.preview.can_move(pin.magnet) {
      {what_it_goes_with(door, pin.sheet)}
    } else {
      "It won't budge, since {magnets_in_words(hand.preview.surface)} have already crept tonight."
    }
    if hand.preview.in_the_way_of(pin.magnet) is some(other) {
      " To put it back, first move {other.sheet.title()} out of the way."
    }
  } else if game.this_week.days.is_empty() and game.tonight.moved.is_empty() {
    "Nobody has noticed Grandpa's birthday, but this family does whatever the fridge says. "
    <b>{first_advice(game.twist)}</b>
    " and then let morning come."
  } else {
    "Drag a magnet, or use the arrow keys (Shift for small steps). The family reads tallest first, each at their own height, and takes a note to mean the nearest paper that fits."
  }
}

fn wake_the_family() {
  game.end_night()
  Window.focus(heading_by_day)
}

view MagnetsLeft() {
  left = hand.preview.magnets_left()

  <p class="magnets-left">
    for magnet in 0..hand.preview.surface.magnets_a_night {
      <svg viewBox="-16 -16 32 32" class.spent={magnet >= left} aria-hidden="true">
        <MagnetArt magnet={magnet}/>
      </svg>
    }
    <span>"{left} left"</span>
  </p>
}
