import ./helpers { door_with, note }

fn chosen(door: Door, reader: Reader) -> Paper? { next_errand(door, :usual, reader)?.paper }

test "a note skips a nearer paper that makes no sense with its verb" {
  door = door_with([
    (note(:call), 60, 20), (:paper(:power_bill), 200, 20), (:paper(:dog), 340, 20),
    (:paper(:plumber), 480, 20),
  ])
  expect chosen(door, :dad) == :dog
}

test "one note means different papers to people of different heights" {
  door =
    door_with([(note(:call), 300, 350), (:paper(:plumber), 100, 200), (:paper(:dog), 300, 450)])
  expect chosen(door, :dad) is none and chosen(door, :pip) is none
  expect chosen(door, :mom) == :plumber
  expect chosen(door, :josie) == :dog
}

test "covering a picture changes nothing, but covering a sliver of the words does" {
  // The dog's words begin 179 down, and a bill reaches 110 below its magnet.
  (bill_y, expected) = each((69, Paper.dog), (70, Paper.plumber))
  door = door_with([
    (note(:call), 60, 100),
    (:paper(:dog), 200, 100),
    (:paper(:plumber), 500, 100),
    (:paper(:power_bill), 200, bill_y),
  ])
  expect chosen(door, :dad) == expected
}

test "a covered note is ignored" {
  door = door_with([(note(:toss), 100, 60), (:paper(:dog), 100, 20)])
  expect chosen(door, :dad) is none
}

test "words have to be wholly in view" {
  // A note's words end 63 below its magnet, and Dad sees down to 260.
  expect chosen(door_with([(note(:call), 60, 197), (:paper(:dog), 300, 20)]), :dad) == :dog
  expect chosen(door_with([(note(:call), 60, 198), (:paper(:dog), 300, 20)]), :dad) is none
}

test "a tie goes to the paper in front" {
  door = door_with([(:paper(:dog), 100, 20), (note(:call), 300, 20), (:paper(:grandpa), 500, 20)])
  expect chosen(door, :dad) == :grandpa
}

test "a tie changes sides when the paper at the back comes to the front" {
  var door =
    door_with([(:paper(:dog), 100, 20), (note(:call), 300, 20), (:paper(:grandpa), 500, 20)])
  expect door.slide(0, door.pins[0].at)
  expect chosen(door, :dad) == :dog
}

test "the highest note is read first" {
  door = door_with([(note(:toss), 60, 90), (note(:call), 500, 20), (:paper(:dog), 200, 20)])
  expect next_errand(door, :usual, :dad)?.note.verb == :call
}

test "of two equally high notes, the one further back is read first, on either side" {
  (back_x, front_x) = each((60, 500), (500, 60))
  door = door_with([(note(:toss), back_x, 20), (note(:call), front_x, 20), (:paper(:dog), 200, 20)])
  expect next_errand(door, :usual, :dad)?.note.verb == :toss
}

expect chosen(Door(), :dad) is none

test "covering the blank paper beside short words hides nothing" {
  // “Call” reaches 24 to each side of its magnet, and the bill reaches 62.
  (bill_x, expected) = each((186, some(Paper.dog)), (185, none))
  door =
    door_with([(note(:call), 100, 60), (:paper(:dog), 400, 20), (:paper(:power_bill), bill_x, 60)])
  expect chosen(door, :dad) == expected
}

test "distance is measured between the middles of the sheets, and not their magnets" {
  // The card's magnet is the nearer one, but its middle is 153 away and the photo's is 150.
  door = door_with([(note(:call), 300, 100), (:paper(:dog), 150, 72), (:paper(:plumber), 452, 100)])
  expect chosen(door, :dad) == :dog
}
