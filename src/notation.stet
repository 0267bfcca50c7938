// What the input files share: lines, comments, and how a place is written.
import ./geometry { Hundredths, Spot }
import ./track { Point, Squares, max_squares, parse_pair }

// Something wrong in a file. `line` is none if it's about the file as a whole.
pub data Mistake { line: Int?, message: Text }

pub data Word { text: Text, line: Int }

// The words of one line, and of the indented lines that continue it.
pub data Statement { first: Word, rest: List<Word> }

type TwoPlaces = Decimal(2)

const stray_line = "this indented line comes after a line that begins with #, so put a # on it too, or indent the comment"

// Splits a file into statements, leaving out blank lines and anything after a #.
pub fn statements(file: Str) -> List<Statement> { join_lines(split_lines(file)) }

// A line ends with LF, CR LF or CR alone. `Str.lines` only knows the first two.
fn split_lines(file: Str) -> List<Str> {
  var lines = List<Str>()
  for part in file.trim_prefix("\u{feff}").lines() {
    for line in part.split('\r') { lines.push(line) }
  }

  lines
}

fn join_lines(lines: [Str]) -> List<Statement> {
  claim if succeeds {
    every statement in result { is_unbroken(lines, statement) }
  }

  // Whether a line that begins with # has come since the latest statement began. Other comments
  // don't count.
  var is_after_hash_line = false
  var found = List<Statement>()
  for index, line in lines {
    invariant if not is_after_hash_line and found.last() is some(latest) {
      every i in 0..index {
        if latest.first.line <= i { not lines[i].starts_with("#") }
      }
    }

    if line.starts_with("#") { is_after_hash_line = true }
    (content, _) = line.cut('#')
    words = content.words().map(text => Word { text, line: index + 1 })
    first = words.first() else continue
    if content.starts_with(first.text) {
      found.push(Statement { first, rest: words[1..] })
      is_after_hash_line = false
    } else {
      edit above =
        found.last() else fail first.mistake("an indented line needs a line above it to continue")
      if is_after_hash_line { fail first.mistake(stray_line) }
      above.rest.extend(words)
    }
  }

  found
}

// No line that begins with # comes between the statement's first word and any other. So it has no
// points from a wall or a run that was put aside.
spec fn is_unbroken(lines: [Str], statement: Statement) -> Bool {
  every word in statement.rest {
    every index, line in lines {
      if statement.first.line < index + 1 < word.line { not line.starts_with("#") }
    }
  }
}

pub fn Word.mistake(self, message: Str) -> Mistake { Mistake { line: @line, message } }

// Reads a point of the grid, such as 3,4.
pub fn Word.point(self) -> Point {
  (x, y) = parse_pair(@text)
    else fail @mistake("expected two whole numbers such as 3,4, but found \"{@text}\"")
  Point { x: Squares.of(x) else fail @too_far(), y: Squares.of(y) else fail @too_far() }
}

// Reads a place that may be between the grid's lines, such as 3.25,4.
pub fn Word.spot(self) -> Spot {
  (x, y) = parse_decimal_pair(@text) else fail @mistake(
    "expected a place such as 3,4.25, with at most two decimals, but found \"{@text}\""
  )

  Spot {
    x: Hundredths.of(x.units) else fail @too_far(),
    y: Hundredths.of(y.units) else fail @too_far(),
  }
}

fn Word.too_far(self) -> Mistake {
  @mistake("{@text} is beyond {max_squares.with_commas()} squares")
}

fn parse_decimal_pair(text: Str) -> (TwoPlaces, TwoPlaces)? {
  (x, y) = text.cut(',')
  (try TwoPlaces.read(x), try TwoPlaces.read(try y))
}
