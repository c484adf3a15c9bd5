import ../rules/helpers as doors { door_with, note, slide }
import ../rules/morning { forecast }
import ../rules/night { Night }
import ./schedule { first_door }

// Each note that's in none of the morning's errands, and why.
fn unread_notes(door: Door, household: Household) -> List<Text> {
  errands = forecast(door, household)
  var lines = List<Text>()
  for position, pin in door.pins {
    :note(unread) = pin.sheet else continue
    if errands.any(errand => errand.note_pin == pin) { continue }
    lines.push("{unread.verb.words()} {why_it_stays_up(door, household, position)}")
  }

  lines
}

test "while Mom is away, the notes that only she could read are said to be out of view" {
  door = Night.after(first_door(:ordinary), :dull, [slide(4, 440, 250)]).door
  expect unread_notes(door, :usual) == []
  expect unread_notes(door, :mom_away)
    == ["Throw this out is out of everyone's view", "Call him is out of everyone's view"]
}

test "a note is said to be out of view until its words are wholly inside Josie's band" {
  above = Night.after(first_door(:ordinary), :dull, [slide(4, 440, 250), slide(6, 226, 326)]).door
  expect unread_notes(above, :mom_away).last() == "Throw this out is out of everyone's view"
  inside = Night.after(first_door(:ordinary), :dull, [slide(4, 440, 250), slide(6, 226, 327)]).door
  expect unread_notes(inside, :mom_away) == ["Call him is out of everyone's view"]
}

test "with Pip on his stool, the bottom of the door is said to be unseen, and he's named second" {
  door = first_door(:ordinary)
  expect unread_notes(door, :pip_on_stool) == ["Frame this is out of everyone's view"]
  expect who_can_read(door, :pip_on_stool, 10, []) == "Nobody can read it at that height."
  expect who_can_read(door, :pip_on_stool, 2, []) == "Dad, Pip and Mom can read it."
}

test "of a sheet that's both covered and out of view, only the covering is mentioned" {
  door = door_with([(note(:toss), 100, 260), (:paper(:dog), 100, 220)])
  expect who_can_read(door, :mom_away, 0, []) == "Its words are covered, so nobody can read it."
  expect unread_notes(door, :mom_away) == ["Throw this out is covered"]
}

expect magnets_in_words(:waxed) == "two magnets"
