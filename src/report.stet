// The text that the commands print.
import unicode
import ./search { Solution }
import ./track { Track }

pub const no_finish = "No legal run finishes this track."

pub fn par_line(solution: Solution) -> Text { "Par is {turns(solution.par())}." }

// Lists a fastest run, with a row for each turn.
pub fn fastest_run(track: Track, solution: Solution) -> Text {
  run = solution.run
  var rows: List<List<Text>> = [["turn", "position", "velocity", "speed"]]
  for turn, counter in run {
    var notes = List<Text>()
    if turn == 0 {
      notes.push("start")
    } else {
      for index in run[turn - 1].passed..counter.passed {
        notes.push(checkpoint_name(track, index))
      }
    }

    velocity = counter.velocity
    var row: List<Text> = ["{turn}", "{counter.at}", "{velocity}", "{velocity.speed()}"]
    if not notes.is_empty() { row.push(notes.join(", ")) }
    rows.push(row)
  }

  "{par_line(solution)}\n\n{unicode.format_table(rows, [:right, :right, :right, :right])}"
}

fn checkpoint_name(track: Track, index: Int) -> Text {
  if index == track.checkpoints.size - 1 { "finish" } else { "checkpoint {index + 1}" }
}

fn turns(count: Int) -> Text { count.with_noun("turn", "turns") }
