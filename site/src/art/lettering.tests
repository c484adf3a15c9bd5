import ../rules/sheets { Paper, Verb }

test "everything on the door can be written, in two lines" {
  for writing in Paper.all.map(paper => paper.writing) + Verb.all.map(verb => verb.writing) {
    expect writing.bytes.count(letter => letter == '/') == 1
    expect writing.upper_ascii().bytes
      .all(letter => letter is ' ' | '/' or not strokes(letter).is_empty())
  }
}
