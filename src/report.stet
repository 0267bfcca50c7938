// The text that the commands print. It's given their answers, and makes no search of its own.
import printf
import unicode
import ./class { Class, Student, Total }
import ./coaching { Coaching, Misstep, Spoiler }
import ./marking { Blunder, Replay }
import ./pars { Pars }
import ./search { Solution, is_par }
import ./track { Counter, Fault, Point, Track, Velocity }

fn par_line(par: Int?) -> Text {
  if par is some(count) { "Par is {turns(count)}." } else { "No legal run finishes this track." }
}

// The start's par, and then a line for each place that has its own.
fn par_lines(pars: Pars) -> List<Text> {
  first = if pars.is_start_beaten() {
    par_from("the start", pars.from_start)
  } else {
    par_line(pars.from_start)
  }

  [first] + pars.own_lines.map((place, par) => par_from("{place}", par))
}

fn par_from(place: Str, par: Int?) -> Text {
  count = par else return "No legal run finishes from {place}."
  "Par from {place} is {turns(count)}."
}

pub fn heading(pars: Pars) -> Text { "{par_lines(pars).join("\n")}\n" }

// Lists a fastest run, with a row for each turn. `braking` has the turns where that has to begin.
pub fn fastest_run(solution: Solution, braking: Set<Int>) -> Text {
  (track, run) = (solution.track, solution.run)
  var rows: List<List<Text>> = [["turn", "position", "velocity", "speed"]]
  for turn, counter in run {
    var notes = List<Text>()
    if turn == 0 {
      notes.push("start")
    } else {
      for index in run[turn - 1].passed..counter.passed {
        notes.push(checkpoint_name(track, index))
      }

      if braking.has(turn) { notes.push("braking has to begin") }
    }

    velocity = counter.velocity
    var row: List<Text> = ["{turn}", "{counter.at}", "{velocity}", "{velocity.speed()}"]
    if not notes.is_empty() { row.push(notes.join(", ")) }
    rows.push(row)
  }

  unicode.format_table(rows, [:right, :right, :right, :right])
}

fn checkpoint_name(track: Track, index: Size) -> Text {
  if index == track.checkpoints.size - 1 { "finish" } else { "checkpoint {index + 1}" }
}

fn turns(count: Int) -> Text { count.with_noun("turn", "turns") }

// The pars, and then a paragraph for each student.
pub fn marks(track: Track, class: Class) -> Text {
  proved require class.has_right_pars(track)
  proved require every student in class.students { student.coaching is none }
  claim every student in class.students {
    result.contains("\n{printf.replace_control_chars(student.name)}: ")
  }

  claim never panics

  var text = heading(class.pars)
  for student in class.students { add_paragraph(edit text, track, class.pars, student) }
  text
}

// The same paragraphs, with the reason for any that has no coaching, and then the class's totals.
pub fn coaching(track: Track, class: Class, totals: [Total]) -> Text {
  proved require class.has_right_pars(track)
  claim every student in class.students {
    result.contains("\n{printf.replace_control_chars(student.name)}: ")
  }

  var text = heading(class.pars)
  for student in class.students {
    add_paragraph(edit text, track, class.pars, student)
    if why_not_coached(class.pars, student) is some(reason) { text.add("  {reason}\n") }
  }

  if not class.pars.is_impossible() { text.add("\n{describe_totals(totals)}") }
  text
}

fn add_paragraph(edit text: Text, track: Track, pars: Pars, student: Student) {
  proved require pars.can_measure(track, student.replay)
  claim text.starts_with(old text)
  claim text.contains("\n{printf.replace_control_chars(student.name)}: ")

  text.add("\n{printf.replace_control_chars(student.name)}: ")
  text.add("{verdict(track, pars, student.replay)}\n")
  if student.coaching is some(coaching) {
    text.add(describe_coaching(track, coaching.value))
  } else if student.replay is some(replay) {
    text.add(describe_mishaps(track, replay, student.blunder))
  }
}

// The lines of a student's marks after the first.
fn describe_mishaps(track: Track, replay: Replay, blunder: Blunder?) -> Text {
  var text = ""
  if replay.ending is :illegal(fault, to) {
    from = replay.run[replay.run.size - 1]
    text.add("  The move from {from.at} to {to} {describe_fault(track, from, to, fault)}.\n")
  }

  Blunder { move, instead } = blunder else return text
  if replay.run.get(move) is some(doomed) {
    text.add("  After move {move}, to {doomed.at}, a crash could no longer be avoided.\n")
  } else {
    text.add("  Until that move, a crash could still be avoided.\n")
  }

  text.add("  On move {move}, going to {instead} would have been safe.\n")
  text
}

fn not_marked(track: Track) -> Text {
  "not marked, since the run doesn't begin at the start, {track.start}."
}

fn describe_ending(track: Track, pars: Pars, replay: Replay) -> Text {
  proved require pars.can_measure(track, replay)

  // The number that's printed is how many more turns the student took than a fastest run from the
  // same place does.
  spec taken = replay.run.size - 1
  claim if replay.ending is :finished {
    pars.from(replay.place()) is some(best)
      and is_par(track.starting_at(replay.place()), best)
      and taken >= best
      and result
        == if taken == best {
          "finished in {turns(taken)}, on par."
        } else {
          "finished in {turns(taken)}, {taken - best} over par."
        }
  }

  moves = replay.run.size - 1
  last = replay.run[moves]
  progress =
    "with {last.passed} of {track.checkpoints.size.with_noun("checkpoint", "checkpoints")} passed"
  match replay.ending {
    :finished => {
      par = pars.from(replay.place()) else panic("a place that somebody finished from has a par")
      over = moves - par
      "finished in {turns(moves)}, {if over == 0 { "on par" } else { "{over} over par" }}."
    }
    :unfinished => "didn't finish. The run ends after {turns(moves)}, {progress}."
    :illegal(:hits_wall | :leaves_paper, _) => "crashed on move {moves + 1}, {progress}."
    :illegal(:too_sharp | :too_fast, _) => "broke a rule on move {moves + 1}, {progress}."
  }
}

fn describe_fault(track: Track, from: Counter, to: Point, fault: Fault) -> Text {
  velocity = Velocity.between(from.at, to)
  match fault {
    :hits_wall => "touches a wall"
    :leaves_paper => "leaves the paper"
    :too_sharp => "changes the velocity from {from.velocity} to {velocity}"
    :too_fast => "has speed {velocity.speed()}, and the limit is {track.speed_limit}"
  }
}

fn describe_totals(totals: [Total]) -> Text {
  var text = ""
  for index, total in totals {
    goal = if index == totals.size - 1 { "the finish" } else { "checkpoint {index + 1}" }
    spoiled = total.runs_spoiled.with_noun("run", "runs")
    text.add("Toward {goal}: {turns(total.turns_lost)} lost, {spoiled} spoiled.\n")
  }

  text
}

// What follows the name on the first line of a student's marks.
fn verdict(track: Track, pars: Pars, entry: Replay?) -> Text {
  proved require pars.can_measure(track, entry)

  replay = entry else return not_marked(track)
  ending = describe_ending(track, pars, replay)
  if replay.place() == track.start { ending } else { "{ending} Began at {replay.place()}." }
}

// For a run that began with no way to finish. It's none if the heading says so of the whole track.
fn why_not_coached(pars: Pars, student: Student) -> Text? {
  if student.coaching is not none or pars.is_impossible() { return none }
  par_from("{try student.place()}", none)
}

fn describe_coaching(track: Track, coaching: Coaching) -> Text {
  var text = ""
  for loss in coaching.losses {
    text.add(misstep_line(loss.step, "lost {turns(loss.turns)}"))
  }

  if coaching.spoiler is some(Spoiler { step, fault }) {
    reason = fault.map(kind => describe_fault(track, step.from, step.to, kind))
    text.add(misstep_line(step, reason else "left no way to finish"))
  }

  if coaching.best_finish is some(best) {
    points = best.way[1..].map(counter => "{counter.at}").join(" ")
    text.add(
      "  Best finish after move {best.after}, for {turns(best.turns_in_all())} in all: {points}\n"
    )
  }

  text
}

fn misstep_line(step: Misstep, harm: Str) -> Text {
  "  Move {step.move}, to {step.to}, {harm}. Better was {step.better.at}.\n"
}

// The lines that explain a picture. `velocity` is none if it shows the fastest runs' braking
// places.
pub fn captions(track: Track, pars: Pars, velocity: Velocity?, has_places: Bool) -> List<Text> {
  par = pars.from_start
  var lines = par_lines(pars)
  lines[0].add(" The speed limit is {track.speed_limit}.")
  if par is not none {
    lines.push(
      "Blue: a fastest run, from the square. Green: the checkpoints, with F for the finish."
    )
  }

  if velocity is some(chosen) {
    lines.push(
      if has_places {
        "Orange: where a counter with velocity {chosen} has to brake at once, or crash."
      } else {
        "There's nowhere that a counter with velocity {chosen} has to brake, and still can."
      }
    )
  } else if has_places {
    lines.push("Orange: where one of the fastest runs has to begin braking, and from what speed.")
  } else if par is not none {
    lines.push("None of the fastest runs ever has to brake to avoid a crash.")
  }

  if track.places().size > 1 { lines.push("Braking is shown only for runs from the start.") }
  lines
}

// The lines that explain a student's picture.
pub fn student_captions(track: Track, pars: Pars, student: Student) -> List<Text> {
  proved require pars.can_measure(track, student.replay)

  var lines = par_lines(pars)
  lines.push("{printf.replace_control_chars(student.name)}: {verdict(track, pars, student.replay)}")
  if why_not_coached(pars, student) is some(reason) { lines.push(reason) }

  is_beside = student.place() is some(place) and place != track.start
  square = if is_beside { "where the run began" } else { "the start" }
  lines.push("Square: {square}. Green: the checkpoints, with F for the finish.")
  if student.replay is not none { lines.push("Purple: the student's moves.") }

  coaching = student.coaching else return lines
  if not coaching.losses.is_empty() {
    lines.push("Yellow: the turns lost by the moves that end there.")
  }

  if coaching.spoiler is not none { lines.push("Red cross: the move that spoiled the run.") }
  if not coaching.losses.is_empty() or coaching.spoiler is not none {
    lines.push("Dashed: a better move, which ends in a ring.")
  }

  if coaching.best_finish is some(best) {
    lines.push(
      "Blue: the best finish after move {best.after}, for {turns(best.turns_in_all())} in all."
    )
  }

  lines
}
