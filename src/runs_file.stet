// Reads students' runs from their file. README.md describes the format.
import ./notation { Mistake, Statement, statements }
import ./track { Point }

// `points` has where the counter started, and where it was after each turn.
pub data StudentRun { name: Text, points: List<Point> }

const no_runs = "there are no runs (# begins a comment)"

pub fn parse(file: Str) -> List<StudentRun> {
  claim if succeeds { not result.is_empty() }
  claim never panics

  runs = statements(file).map(statement => read_run(statement))
  if runs.is_empty() { fail Mistake { line: none, message: no_runs } }
  runs
}

// Returns the one run that has this name. As in the file, extra spaces don't count.
pub fn named(runs: [StudentRun], name: Str) -> StudentRun {
  wanted = name.words().list().join(" ")
  found = runs.filter(run => run.name == wanted)
  if found is [only] { return only }

  how_many = if found.is_empty() { "no run is" } else { "{found.size} runs are" }
  fail Mistake { line: none, message: "{how_many} named \"{name}\"" }
}

fn read_run(statement: Statement) -> StudentRun {
  words = [statement.first] + statement.rest
  colon = words.find_where(word => word.text.ends_with(":") and word.line == statement.first.line)
    else fail statement.first.mistake(
      "expected a name, a colon and a space, and then the run's points"
    )

  name = words[..colon + 1].map(word => word.text).join(" ").trim_suffix(":").trim()
  if name.is_empty() {
    fail statement.first.mistake("expected a name before the colon")
  }

  StudentRun { name, points: words[colon + 1..].map(word => word.point()) }
}
