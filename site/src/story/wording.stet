// The sentences that explain the door to the player.
import ../rules/door { Door }
import ../rules/family { Reader }
import ../rules/reading { can_read, is_covered }
import ../rules/sheets { Paper, Sheet, Verb, makes_sense }

pub fn listed(items: [Text]) -> Text {
  last = items.last() else return ""
  if items.size == 1 { last } else { "{items[..items.size - 1].join(", ")} and {last}" }
}

pub fn capitalized(text: Str) -> Text {
  first = text.first_bytes(1)
  first.upper_ascii() + text[first.size..]
}

pub fn who_can_read(door: Door, position: Size) -> Text {
  if is_covered(door, position) { return "Its words are covered, so nobody can read it." }
  readers = Reader.all.filter(reader => can_read(door, reader, position))
  "{listed(readers.map(reader => reader.title))} can read it."
}

pub fn what_it_goes_with(door: Door, sheet: Sheet) -> Text {
  partners: List<Text> = match sheet {
    :paper(paper) =>
      Verb.all.filter(verb => makes_sense(verb, paper)).map(verb => "“{verb.words()}”")
    :note(note) =>
      papers_on(door).filter(paper => makes_sense(note.verb, paper)).map(paper => paper.title)
  }

  if partners.is_empty() { return "It goes with nothing on the door." }
  if sheet is :note(note) and note.verb == :toss { return "It goes with any paper." }
  "It goes with {listed(partners)}."
}

fn papers_on(door: Door) -> List<Paper> {
  Paper.all.filter(paper => door.find(:paper(paper)) is not none)
}

expect listed(["a"]) == "a" and listed(["a", "b", "c"]) == "a, b and c"
expect capitalized("the dog") == "The dog" and capitalized("“Call him”") == "“Call him”"
