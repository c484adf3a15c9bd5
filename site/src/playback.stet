// The morning is shown one errand at a time, on the door and in the comic together.
import ./game

const time_per_errand = 2200ms

// The errand that's being shown, or none once they all have been.
pub var current: Size? = none

pub action play() {
  restart if running

  for errand in 0..(game.today?.panels.size else 0) {
    @current = errand
    await sleep(time_per_errand)
  }

  @current = none
}

pub fn skip() {
  play.stop()
  @current = none
}
