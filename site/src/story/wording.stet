// The sentences that explain the door to the player.
import ../rules/door { Door }
import ../rules/family { Household }
import ../rules/night { Surface }
import ../rules/reading { Errand, can_read, could_be_acted_on, is_covered }
import ../rules/sheets { Paper, Sheet, Verb, makes_sense }
import ./play { Play }
import ./twist { Weekday }

pub fn listed(items: [Text]) -> Text {
  last = items.last() else return ""
  if items.size == 1 { last } else { "{items[..items.size - 1].join(", ")} and {last}" }
}

pub fn capitalized(text: Str) -> Text {
  first = text.first_bytes(1)
  first.upper_ascii() + text[first.size..]
}

pub table magnets_in_words(surface: Surface) -> Str {
  :dull  => "three magnets"
  :waxed => "two magnets"
}

// `errands` is the forecast, in which one errand may uncover the words for another.
pub fn who_can_read(door: Door, household: Household, position: Size, errands: [Errand]) -> Text {
  if is_covered(door, position) {
    pin = door.pins[position]
    errand = errands.first_where(errand => errand.note_pin == pin or errand.paper_pin == pin)
      else return "Its words are covered, so nobody can read it."
    return "Its words are covered for now, but {errand.reader.title} will get to read it."
  }

  readers = household.tallest_first().filter(reader => can_read(door, household, reader, position))
  if readers.is_empty() { return "Nobody can read it at that height." }
  "{listed(readers.map(reader => reader.title))} can read it."
}

// This is for a note that's in none of the morning's errands.
pub fn why_it_stays_up(door: Door, household: Household, position: Size) -> Text {
  if is_covered(door, position) {
    "is covered"
  } else if household.first_to_see(door.pins[position].writing()) is none {
    "is out of everyone's view"
  } else if could_be_acted_on(door, household, position) {
    "loses its paper to another note"
  } else {
    "has no paper in view that fits"
  }
}

pub fn what_it_goes_with(door: Door, sheet: Sheet) -> Text {
  partners: List<Text> = match sheet {
    :paper(paper) =>
      Verb.all.filter(verb => makes_sense(verb, paper)).map(verb => "“{verb.words()}”")
    :note(note) =>
      papers_on(door).filter(paper => makes_sense(note.verb, paper)).map(paper => paper.title)
  }

  if partners.is_empty() { return "It goes with nothing on the door." }
  if sheet is :note(note) and note.verb == :toss { return "It goes with any paper." }
  "It goes with {listed(partners)}."
}

pub fn how_far(play: Play) -> Text {
  if play.nights.is_empty() and play.tonight.is_empty() { return "At the start" }
  lived = min(play.nights.size, Weekday.all.size)
  if play.is_morning and lived > 0 { return "{Weekday.all[lived - 1].title}'s comic" }
  tomorrow = Weekday.all.get(lived) else return "Sunday dinner"
  "{tomorrow.title}, 3 a.m."
}

fn papers_on(door: Door) -> List<Paper> {
  Paper.all.filter(paper => door.find(:paper(paper)) is not none)
}

expect listed(["a"]) == "a" and listed(["a", "b", "c"]) == "a, b and c"
expect capitalized("the dog") == "The dog" and capitalized("“Call him”") == "“Call him”"
