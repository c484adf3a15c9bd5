import ../rules/helpers as doors { door_with, note, slide, summary }
import ../rules/morning { forecast }
import ../rules/night { Night }
import ./schedule { first_door }

// The morning's errands, and then why each other note stays up.
fn plans(door: Door, household: Household) -> List<Text> {
  errands = forecast(door, household)
  var lines = errands.map(summary)
  for position, pin in door.pins {
    :note(unread) = pin.sheet else continue
    if errands.any(errand => errand.note_pin == pin) { continue }
    lines.push("{unread.verb.words()} {why_it_stays_up(door, household, position)}")
  }

  lines
}

test "while Mom is away, the notes that only she could read stay up" {
  door = Night.after(first_door(:ordinary), :dull, [slide(4, 440, 250)]).door
  expect plans(door, :usual)
    == ["dad accept slide_show", "mom call grandpa", "mom toss menu", "pip frame dragon"]
  expect plans(door, :mom_away) == [
    "dad accept slide_show",
    "pip frame dragon",
    "Throw this out is out of everyone's view",
    "Call him is out of everyone's view",
  ]
}

test "a note comes into Josie's view just as its words are wholly inside her band" {
  above = Night.after(first_door(:ordinary), :dull, [slide(4, 440, 250), slide(6, 226, 326)]).door
  expect plans(above, :mom_away).last() == "Throw this out is out of everyone's view"
  inside = Night.after(first_door(:ordinary), :dull, [slide(4, 440, 250), slide(6, 226, 327)]).door
  expect plans(inside, :mom_away) == [
    "dad accept slide_show",
    "josie toss dog",
    "pip frame dragon",
    "Call him is out of everyone's view",
  ]
}

test "on his stool, Pip comes before Mom, and gets a bill that's wholly in his view" {
  (bill_y, reader) = each((237, "pip"), (238, "mom"))
  door = door_with([(note(:pay), 200, 230), (:paper(:power_bill), 340, bill_y)])
  expect plans(door, :pip_on_stool) == ["{reader} pay power_bill"]
  expect plans(door, :usual) == ["mom pay power_bill"]
}

test "with Pip on his stool, nobody sees the bottom of the door" {
  expect plans(first_door(:ordinary), :pip_on_stool) == [
    "dad call plumber",
    "dad accept slide_show",
    "mom toss menu",
    "Frame this is out of everyone's view",
  ]
  expect who_can_read(first_door(:ordinary), :pip_on_stool, 10, [])
    == "Nobody can read it at that height."
  expect who_can_read(first_door(:ordinary), :pip_on_stool, 2, [])
    == "Dad, Pip and Mom can read it."
}

test "of a sheet that's both covered and out of view, only the covering is mentioned" {
  door = door_with([(note(:toss), 100, 260), (:paper(:dog), 100, 220)])
  expect who_can_read(door, :mom_away, 0, []) == "Its words are covered, so nobody can read it."
  expect plans(door, :mom_away) == ["Throw this out is covered"]
}

test "on wax, “Call him” reaches Josie, and the second magnet is the last" {
  var night = Night(first_door(:ordinary), :waxed)
  expect not night.slide(slide(4, 462, 405)) and night.slide(slide(4, 462, 404))
  expect plans(night.door, :usual).has("josie call grandpa")
  expect night.slide(slide(8, 120, 560)) and night.magnets_left() == 0
  expect not night.can_move(0) and magnets_in_words(night.surface) == "two magnets"
  expect night.slide(slide(8, 120, 600))
}
