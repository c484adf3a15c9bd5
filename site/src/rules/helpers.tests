import ./aiming
import ./door { Door }
import ./geometry { Spot }
import ./night { Night, Slide }
import ./reading { Errand }
import ./sheets { Note, Sheet, Verb }

pub fn note(verb: Verb) -> Sheet { :note(Note { verb }) }

// The magnets are numbered from 0, in the order given.
pub fn door_with(sheets: [(Sheet, Int, Int)]) -> Door {
  var door = Door()
  for (sheet, x, y) in sheets {
    if not door.put_up(sheet, Spot { x, y }) { panic("the magnet doesn't grip there") }
  }

  door
}

pub fn slide(magnet: Int, x: Int, y: Int) -> Slide { Slide { magnet, to: Spot { x, y } } }

// Such as "dad call plumber".
pub fn summary(errand: Errand) -> Text {
  "{errand.reader.name} {errand.note.verb.name} {errand.paper.name}"
}

// The sheet shows at its magnet or its middle, and a drag that's aimed at this spot ends there.
pub fn expect_a_player_could_drag(night: Night, slide: Slide) {
  pin = night.door.pin(slide.magnet) else panic("no such magnet")
  grips = [pin.at, pin.at.plus(-6, 0), pin.center()]
  expect grips.any(spot => night.door.front_pin_at(spot) == pin)
  expect aiming.toward(night, slide.magnet, slide.to) == slide
}
