// Each kind of line that a file can have. N stands for the line's number.
table Kind         | text: Str {
  heading          | "N N"
  heading_and_note | "N N# x"
  indented         | "  N N"
  tabbed_and_note  | "\tN N # x"
  put_aside        | "#N N"
  only_a_hash      | "#"
  indented_comment | " #N N"
  empty            | ""
  spaces           | " \t"
}

fn written(kinds: [Kind]) -> List<Text> {
  List.filled_by(kinds.size, index => kinds[index].text.replace("N", "{index + 1}"))
}

// The words of each statement, or the line that's blamed for a mistake.
type Meaning = words(List<List<Word>>) | mistake(line: Int?)

fn meaning(file: Str) -> Meaning {
  found = statements(file) catch mistake { return :mistake(mistake.line) }
  :words(found.map(statement => [statement.first] + statement.rest))
}

// An indented line belongs to the nearest line above it that begins at the margin, which can't be a
// comment.
fn intended(kinds: [Kind]) -> Meaning {
  var owned = Map<Int, List<Word>>()
  for index, kind in kinds {
    if kind is not :heading | :heading_and_note | :indented | :tabbed_and_note { continue }
    owner = kinds[..index + 1].find_last_where(above => {
      above is :heading | :heading_and_note | :put_aside | :only_a_hash
    }) else return :mistake(index + 1)

    if kinds[owner] is :put_aside | :only_a_hash { return :mistake(index + 1) }

    word = Word { text: "{index + 1}", line: index + 1 }
    owned.get_or_insert(owner, []).extend([word, word])
  }

  :words(owned.values())
}

test "each word goes to the line that it was written under, or the file is refused" (
  kinds: List<Kind>,
) {
  expect meaning(written(kinds).join("\n")) == intended(kinds)
}

table Ending | text: Str {
  lf         | "\n"
  cr_lf      | "\r\n"
  cr         | "\r"
}

test "a file means the same whichever way its lines end" (lines: List<(Kind, Ending)>) {
  kinds = lines.map(line => line.0)
  var file: Text = each("", "\u{feff}")
  for index, text in written(kinds) {
    file.add(text)

    // After a CR, an LF is part of the same ending, and can't end an empty line.
    ending = lines[index].1
    file.add(if file.ends_with("\r") and ending is :lf { "\r\n" } else { ending.text })
  }

  expect meaning(file) == intended(kinds)
}
