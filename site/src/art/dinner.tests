import ../rules/family { Age }
import ../rules/sheets { Paper, Verb }
import ../story/script { scene_for }

test "there's a seat for everyone who could possibly come" {
  var party = Party()
  for verb in Verb.all {
    for paper in Paper.all {
      for age in Age.all {
        if scene_for(verb, paper, age)?.deed is some(deed) { party.add(deed) }
      }
    }
  }

  expect party.guests().count(guest => guest != :grandpa) <= seats.size
}
