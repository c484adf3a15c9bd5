// What sits beside the door at night.
import icons { Icon }
import ../art/sheet { MagnetArt }
import ../game
import ../hand
import ../rules/night { magnets_a_night }
import ../story/schedule { Weekday }

pub view NightDesk(tomorrow: Weekday) {
  <section class="pad" aria-label="Tonight">
    <header>
      <h2>"{tomorrow.title}, 3 a.m."</h2>
      <MagnetsLeft/>
    </header>
    <p id="how-to-move">"Drag a magnet and its paper comes along. The arrow keys work too."</p>
    <footer>
      <button disabled={game.tonight.moved.is_empty()} on.click={undo()}>
        <Icon name={icons.undo_2}/>"Undo"
      </button>
    </footer>
  </section>
}

fn undo() {
  hand.clear()
  game.undo()
}

view MagnetsLeft() {
  left = hand.preview.magnets_left()

  <p class="magnets-left">
    for magnet in 0..magnets_a_night {
      <svg viewBox="-16 -16 32 32" class.spent={magnet >= left} aria-hidden="true">
        <MagnetArt magnet={magnet}/>
      </svg>
    }
    <span>"{left} left"</span>
  </p>
}
