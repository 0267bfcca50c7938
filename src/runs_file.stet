// Reads students' runs from their file. README.md describes the format.
import ./notation { Statement, statements }
import ./track { Point }

// `points` has where the counter started, and where it was after each turn.
pub data StudentRun { name: Text, points: List<Point> }

pub fn parse(file: Str) -> List<StudentRun> {
  claim never panics

  statements(file).map(statement => read_run(statement))
}

fn read_run(statement: Statement) -> StudentRun {
  words = [statement.first] + statement.rest
  colon = words.find_where(word => word.text.ends_with(":") and word.line == statement.first.line)
    else fail statement.first.mistake(
      "expected a name, a colon and a space, and then the run's points"
    )

  name = words[..colon + 1].map(word => word.text).join(" ").trim_suffix(":").trim()
  if name.is_empty() {
    fail statement.first.mistake("expected a name before the colon")
  }

  StudentRun { name, points: words[colon + 1..].map(word => word.point()) }
}
