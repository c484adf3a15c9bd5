import ./geometry { Spot }
import ./helpers { door_with, note, summary }
import ./sheets { Paper, Sheet, Verb }

fn errands_on(door: Door) -> List<Text> { forecast(door, :usual).map(summary) }

test "the tallest person who can act on a note uses it up" {
  door =
    door_with([(note(:call), 300, 350), (:paper(:plumber), 100, 200), (:paper(:dog), 300, 450)])
  expect errands_on(door) == ["mom call plumber"]
}

test "a note that means nothing at one height is left for the next" {
  expect errands_on(door_with([(note(:call), 300, 350), (:paper(:dog), 300, 450)]))
    == ["josie call dog"]
}

test "taking a paper down uncovers what's behind it that same morning" {
  door = door_with([
    (:paper(:birthday), 300, 50), (:paper(:dragon), 300, 20), (note(:frame), 100, 20),
    (note(:remember), 500, 60),
  ])
  expect errands_on(door) == ["dad frame dragon", "dad remember birthday"]
}

test "nobody comes back for a note that a shorter person uncovers" {
  // The bill hides the words of “Call him”, and its own words are too low for Dad.
  var door = door_with([
    (note(:call), 100, 190), (:paper(:dog), 400, 20), (:paper(:power_bill), 100, 160),
    (note(:pay), 300, 300),
  ])
  expect errands_on(door) == ["mom pay power_bill"]
  _ = run_errands(edit door, :usual)
  expect errands_on(door) == ["dad call dog"]
}

test "a paper comes down unless it was only called, invited or remembered" {
  expect Verb.all.filter(verb => not verb.takes_paper) == [:call, :invite, :remember]
}

test "a call leaves its paper up, a paid bill comes down, and an unused note stays" {
  var door = door_with([
    (note(:call), 60, 20), (:paper(:dog), 190, 20), (note(:pay), 320, 20),
    (:paper(:power_bill), 450, 20), (note(:make), 600, 20),
  ])
  _ = run_errands(edit door, :usual)
  expect door.pins.map(pin => pin.sheet) == [:paper(:dog), note(:make)]
}

test "on any door, the last reader leaves nothing undone" (sheets: List<(Sheet, u8, u8)>) {
  var door = Door()
  for (sheet, x, y) in sheets {
    _ = door.put_up(sheet, Spot { x: 80 + Int(x) * 2, y: 700 - Int(y) * 2 })
  }

  notes = door.pins.count(pin => pin.sheet is :note(_))
  household = each(Household.usual, Household.mom_away, Household.pip_on_stool)
  visits = run_errands(edit door, household)
  expect next_errand(door, household, if household == :pip_on_stool { :josie } else { :pip })
    is none
  expect door.pins.count(pin => pin.sheet is :note(_)) == notes - visits.size
}
