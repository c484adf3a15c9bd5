import ../rules/family { Age }
import ../rules/sheets { Paper, Verb }
import ../story/script { scene_for }

fn party_with_every_deed() -> Party {
  var party = Party()
  for verb in Verb.all {
    for paper in Paper.all {
      for age in Age.all {
        if scene_for(verb, paper, age)?.deed is some(deed) { party.add(deed) }
      }
    }
  }

  party
}

test "there's a seat for everyone who could possibly come" {
  expect party_with_every_deed().guests().count(guest => guest != :grandpa) <= seats.size
}

test "there's a place for every dish and present that could possibly be brought" {
  party = party_with_every_deed()
  expect party.dishes().size <= most_in_a_row and party.gifts().size <= most_in_a_row
}
