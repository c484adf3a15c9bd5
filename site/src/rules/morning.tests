import ../story/schedule { first_door }
import ./geometry { Spot }
import ./helpers { door_with, note, slide, summary }
import ./night { Night }
import ./sheets { Sheet, Verb }

fn errands_on(door: Door, household: Household = :usual) -> List<Text> {
  forecast(door, household).map(summary)
}

test "the tallest person who can act on a note uses it up" {
  door =
    door_with([(note(:call), 300, 350), (:paper(:plumber), 100, 200), (:paper(:dog), 300, 450)])
  expect errands_on(door) == ["mom call plumber"]
}

test "a note that means nothing at one height is left for the next" {
  expect errands_on(door_with([(note(:call), 300, 350), (:paper(:dog), 300, 450)]))
    == ["josie call dog"]
}

test "taking a paper down uncovers what's behind it that same morning" {
  door = door_with([
    (:paper(:birthday), 300, 50), (:paper(:dragon), 300, 20), (note(:frame), 100, 20),
    (note(:remember), 500, 60),
  ])
  expect errands_on(door) == ["dad frame dragon", "dad remember birthday"]
}

test "nobody comes back for a note that a shorter person uncovers" {
  // The bill hides the words of “Call him”, and its own words are too low for Dad.
  var door = door_with([
    (note(:call), 100, 190), (:paper(:dog), 400, 20), (:paper(:power_bill), 100, 160),
    (note(:pay), 300, 300),
  ])
  expect errands_on(door) == ["mom pay power_bill"]
  _ = run_errands(edit door, :usual)
  expect errands_on(door) == ["dad call dog"]
}

test "a paper comes down unless it was only called, invited or remembered" {
  expect Verb.all.filter(verb => not verb.takes_paper) == [:call, :invite, :remember]
}

test "a call leaves its paper up, a paid bill comes down, and an unused note stays" {
  var door = door_with([
    (note(:call), 60, 20), (:paper(:dog), 190, 20), (note(:pay), 320, 20),
    (:paper(:power_bill), 450, 20), (note(:make), 600, 20),
  ])
  _ = run_errands(edit door, :usual)
  expect door.pins.map(pin => pin.sheet) == [:paper(:dog), note(:make)]
}

test "while Mom is away, nobody acts on the notes that only she could read" {
  door = Night.after(first_door(:ordinary), :dull, [slide(4, 440, 250)]).door
  expect errands_on(door)
    == ["dad accept slide_show", "mom call grandpa", "mom toss menu", "pip frame dragon"]
  expect errands_on(door, household: :mom_away) == ["dad accept slide_show", "pip frame dragon"]
}

test "while Mom is away, Josie acts on a note whose words are just inside her band" {
  door = Night.after(first_door(:ordinary), :dull, [slide(4, 440, 250), slide(6, 226, 327)]).door
  expect errands_on(door, household: :mom_away)
    == ["dad accept slide_show", "josie toss dog", "pip frame dragon"]
}

test "on his stool, Pip comes before Mom, and gets a bill that's wholly in his view" {
  (bill_y, reader) = each((237, "pip"), (238, "mom"))
  door = door_with([(note(:pay), 200, 230), (:paper(:power_bill), 340, bill_y)])
  expect errands_on(door, household: :pip_on_stool) == ["{reader} pay power_bill"]
  expect errands_on(door) == ["mom pay power_bill"]
}

test "with Pip on his stool, nobody acts on a note at the bottom of the door" {
  expect errands_on(first_door(:ordinary), household: :pip_on_stool)
    == ["dad call plumber", "dad accept slide_show", "mom toss menu"]
}

test "on any door, the last reader leaves nothing undone" (sheets: List<(Sheet, u8, u8)>) {
  var door = Door()
  for (sheet, x, y) in sheets {
    _ = door.put_up(sheet, Spot { x: 80 + Int(x) * 2, y: 700 - Int(y) * 2 })
  }

  notes = door.pins.count(pin => pin.sheet is :note(_))
  household = each(Household.usual, Household.mom_away, Household.pip_on_stool)
  visits = run_errands(edit door, household)
  expect next_errand(door, household, if household == :pip_on_stool { :josie } else { :pip })
    is none
  expect door.pins.count(pin => pin.sheet is :note(_)) == notes - visits.size
}
