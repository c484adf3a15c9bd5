import ./door { Door }
import ./geometry { Spot }
import ./night { Slide }
import ./sheets { Note, Sheet, Verb }

pub fn note(verb: Verb) -> Sheet { :note(Note { verb }) }

// The magnets are numbered from 0, in the order given.
pub fn door_with(sheets: [(Sheet, Int, Int)]) -> Door {
  var door = Door()
  for (sheet, x, y) in sheets {
    if not door.put_up(sheet, Spot { x, y }) { panic("the magnet doesn't grip there") }
  }

  door
}

pub fn slide(magnet: Int, x: Int, y: Int) -> Slide { Slide { magnet, to: Spot { x, y } } }
