import codec
import random
import sha256
import ../rules/aiming
import ../rules/geometry { Spot }
import ../rules/helpers as doors { door_with, note, summary }
import ../rules/sheets { Paper, Verb }
import ./collection { ids_found_in }
import ./helpers { idle_nights, perfect_nights }
import ./party { Ending }
import ./tours { nights_ending_in, weeks_with_every_scene, winning_nights }

fn errands_of(day: Day) -> List<Text> { day.panels.map(panel => summary(panel.visit.errand)) }

test "left alone, the family keeps the house running and forgets the birthday" {
  week = Week.after(:ordinary, idle_nights(7))
  expect errands_of(week.days[0])
    == ["dad call plumber", "dad accept slide_show", "mom toss menu", "pip frame dragon"]
  expect week.days.all(day => day.panels.size == 4)
  expect week.panels().filter_map(panel => panel.earns) == [:dry_floor, :lights]
  expect week.party.ending() == :forgotten
}

test "every goal can be met in one week" {
  week = Week.after(:ordinary, perfect_nights())
  expect week.party.ending() == :perfect
  expect week.days[0].panels.map(panel => panel.visit.errand.mix_up())
    == [none, :plumber, none, none]
}

test "a bill that was missed all week can still be paid on Sunday" {
  week = Week.after(:ordinary, idle_nights(1) + [[doors.slide(0, 157, 225)]] + idle_nights(5))
  expect week.days[6].panels.any(panel => panel.earns == :lights)
}

test "an errand brings home new clutter" {
  expect Week.after(:ordinary, perfect_nights()[..1]).door.find(:paper(:lemon_cake)) is not none
  expect Week.after(:ordinary, idle_nights(1)).door.find(:paper(:lemon_cake)) is none
}

expect Week.after(:ordinary, idle_nights(9)) == Week.after(:ordinary, idle_nights(7))

test "however the magnets creep, no paper is doubled, and no sheet goes except by an errand" {
  twist = Twist.all[each(0..Twist.all.size)]
  var dice = random.new(each(1..=20)), week = Week.after(twist, [])
  for day in 0..7 {
    var night = Night(week.door, twist.surface), slides = List<Slide>()
    for _ in 0..3 {
      pin = night.door.pins[dice.below(night.door.pins.size)]
      wanted = Spot { x: dice.below(680), y: dice.below(780) }
      slide = aiming.toward(night, pin.magnet, wanted) else continue
      expect night.slide(slide)
      slides.push(slide)
    }

    week.live_through(slides)
    errands = week.days[day].panels.map(panel => panel.visit.errand)
    for paper in Paper.all {
      expect week.door.pins.count(pin => pin.sheet == :paper(paper)) <= 1
      at_dawn = night.door.find(:paper(paper)) else continue
      is_taken = errands.any(errand => errand.paper == paper and errand.note.verb.takes_paper)
      expect week.door.pins.has(at_dawn) != is_taken
    }

    for pin in night.door.pins.filter(pin => pin.sheet is :note(_)) {
      times_read = errands.count(errand => errand.note_pin == pin)
      expect times_read == if week.door.pins.has(pin) { 0 } else { 1 }
    }

    expect errands == forecast(night.door, household_on(twist, Weekday.all[day]))
  }
}

// Runs the one errand that there is with these two sheets side by side.
fn only_errand(household: Household, verb: Verb, paper: Paper, y: Int) -> (Panel, Party) {
  var door = door_with([(note(verb), 200, 230), (:paper(paper), 340, y)]), party = Party()
  [visit] = run_errands(edit door, household) else panic("there isn't just one errand")
  panel = play_out(visit, edit party, edit door)
  (panel, party)
}

test "on his stool Pip is still a child, so only Mom's payment keeps the lights on" {
  (household, bill_y, reader, goal) = each<(Household, Int, Str, Goal?)>(
    (:pip_on_stool, 237, "Pip", none),
    (:pip_on_stool, 238, "Mom", :lights),
    (:usual, 237, "Mom", :lights),
    (:usual, 238, "Mom", :lights),
  )
  (panel, _) = only_errand(household, :pay, :power_bill, bill_y)
  expect panel.visit.errand.reader.title == reader and panel.earns == goal
}

test "Mr. Dragon comes for Pip on his stool, but not for a grown-up beside him" {
  expect only_errand(:pip_on_stool, :invite, :dragon, 217).1.guests() == [:dragon]
  (panel, party) = only_errand(:pip_on_stool, :invite, :dragon, 218)
  expect panel.visit.errand.reader == :mom and party.guests() == []
}

// All that a saved week stands for, apart from who sits at the table.
fn transcript(twist: Twist, nights: [List<Slide>]) -> Text {
  var lines = List<Text>(), week = Week.after(twist, [])
  for slides in nights {
    week.live_through(slides)
    day = week.days[week.days.size - 1]
    lines.extend(errands_of(day))
    lines.extend(day.panels.map(panel => Text(panel.earns?.name else "nothing")))
    lines.extend(Goal.all.map(goal => "{goal.name} {week.party.has(goal)}"))
    lines.extend(week.door.pins.map(place))
  }

  "{lines.join("\n")}\n{week.party.ending().name}\n{ids_found_in(week).join("\n")}\n"
}

fn place(pin: Pin) -> Text { "{pin.magnet} {pin.sheet.title()} {pin.at.x} {pin.at.y}" }

// Saves carry no version, so whatever changes this digest changes players' saved games too.
test "a saved week has the doors, errands, goals, ending and scrapbook that it always had" {
  weeks = weeks_with_every_scene() + Ending.all.map(nights_ending_in)
  played =
    first_door(:ordinary).pins.map(place) + weeks.map(nights => transcript(:ordinary, nights))
  expect codec.hex(sha256.sha256(played.join("\n")))
    == "cd3867e424a14162ce844ff3b16caeb59437b53a420703177d9f17a07daa643f"
}

test "weeks 2 to 4 go on playing as they did when they were first saved" {
  played = [Twist.mom_away, :step_stool, :fresh_wax].flat_map(twist => {
    first_door(twist).pins.map(place)
      + [transcript(twist, idle_nights(7)), transcript(twist, winning_nights(twist))]
  })

  expect codec.hex(sha256.sha256(played.join("\n")))
    == "af07fbeb08d21139c3c4d51b2c0d6936604a351b71b28e974bb13b721396cf42"
}
