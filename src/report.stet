// The text that the commands print.
import printf
import unicode
import ./braking
import ./lookahead { Lookahead }
import ./marking { Mark, mark }
import ./runs_file { StudentRun }
import ./search { Run, Solution, is_finishing_run, is_par, is_run }
import ./track { Track, Velocity, has_clear_start }

pub fn par_line(par: Int?) -> Text {
  if par is some(count) { "Par is {turns(count)}." } else { "No legal run finishes this track." }
}

// Lists a fastest run, with a row for each turn.
pub fn fastest_run(solution: Solution) -> Text {
  (track, run) = (solution.track, solution.run)
  var lookahead = Lookahead.new(track)
  var rows: List<List<Text>> = [["turn", "position", "velocity", "speed"]]
  for turn, counter in run {
    var notes = List<Text>()
    if turn == 0 {
      notes.push("start")
    } else {
      for index in run[turn - 1].passed..counter.passed {
        notes.push(checkpoint_name(track, index))
      }

      if braking.begins_after(edit lookahead, run[turn - 1], counter) {
        notes.push("braking has to begin")
      }
    }

    velocity = counter.velocity
    var row: List<Text> = ["{turn}", "{counter.at}", "{velocity}", "{velocity.speed()}"]
    if not notes.is_empty() { row.push(notes.join(", ")) }
    rows.push(row)
  }

  "{par_line(solution.par())}\n\n{unicode.format_table(rows, [:right, :right, :right, :right])}"
}

fn checkpoint_name(track: Track, index: Size) -> Text {
  if index == track.checkpoints.size - 1 { "finish" } else { "checkpoint {index + 1}" }
}

fn turns(count: Int) -> Text { count.with_noun("turn", "turns") }

// Marks each student's run, in a paragraph of its own.
pub fn marks(track: Track, par: Int?, runs: [StudentRun]) -> Text {
  proved require has_clear_start(track) and is_par(track, par)
  claim every run in runs {
    result.contains("\n{printf.replace_control_chars(run.name)}: ")
  }

  claim never panics

  var lookahead = Lookahead.new(track), text = "{par_line(par)}\n"
  for run in runs {
    text.add("\n{printf.replace_control_chars(run.name)}: ")
    if run.points.first() != track.start {
      text.add("not marked, since the run doesn't begin at the start, {track.start}.\n")
      continue
    }

    result = mark(edit lookahead, run.points[1..])
    text.add("{describe_ending(track, par, result)}\n")
    if result.blunder is some(blunder) {
      if result.run.get(blunder.move) is some(doomed) {
        text.add(
          "  After move {blunder.move}, to {doomed.at}, a crash could no longer be avoided.\n"
        )
      } else {
        text.add("  Until that move, a crash could still be avoided.\n")
      }

      text.add("  On move {blunder.move}, going to {blunder.instead} would have been safe.\n")
    }
  }

  text
}

fn describe_ending(track: Track, par: Int?, marked: Mark) -> Text {
  proved require is_par(track, par) and is_run(track, marked.run)
  proved require if marked.ending is :finished { is_finishing_run(track, marked.run) }

  // The number that's printed is how many more turns the student took than a fastest run does.
  spec taken = marked.run.size - 1
  claim if marked.ending is :finished {
    par is some(best)
      and taken >= best
      and result
        == if taken == best {
          "finished in {turns(taken)}, on par."
        } else {
          "finished in {turns(taken)}, {taken - best} over par."
        }
  }

  moves = marked.run.size - 1
  last = marked.run[moves]
  progress =
    "with {last.passed} of {track.checkpoints.size.with_noun("checkpoint", "checkpoints")} passed"
  match marked.ending {
    :finished => {
      over = moves - (par else panic("a track that somebody has finished has a par"))
      "finished in {turns(moves)}, {if over == 0 { "on par" } else { "{over} over par" }}."
    }
    :unfinished => "didn't finish. The run ends after {turns(moves)}, {progress}."
    :illegal(fault, to) => {
      velocity = Velocity.between(last.at, to)
      (verdict, reason) = match fault {
        :hits_wall => ("crashed", "touches a wall")
        :leaves_paper => ("crashed", "leaves the paper")
        :too_sharp => ("broke a rule", "changes the velocity from {last.velocity} to {velocity}")
        :too_fast =>
          ("broke a rule", "has speed {velocity.speed()}, and the limit is {track.speed_limit}")
      }

      "{verdict} on move {moves + 1}, {progress}.\n  The move from {last.at} to {to} {reason}."
    }
  }
}

// The lines that explain a picture. `velocity` is none if it shows the fastest runs' braking
// places.
pub fn captions(track: Track, par: Int?, velocity: Velocity?, has_places: Bool) -> List<Text> {
  var lines: List<Text> = ["{par_line(par)} The speed limit is {track.speed_limit}."]
  if par is not none {
    lines.push(
      "Blue: a fastest run, from the square. Green: the checkpoints, with F for the finish."
    )
  }

  if velocity is some(chosen) {
    lines.push(
      if has_places {
        "Orange: where a counter with velocity {chosen} has to brake at once, or crash."
      } else {
        "There's nowhere that a counter with velocity {chosen} has to brake, and still can."
      }
    )
  } else if has_places {
    lines.push("Orange: where one of the fastest runs has to begin braking, and from what speed.")
  } else if par is not none {
    lines.push("None of the fastest runs ever has to brake to avoid a crash.")
  }

  lines
}
