// The command line. Only this module reads files or prints.
import cli
import io
import printf
import runtime
import serving
import system
import tasks
import ./braking
import ./class { Class }
import ./notation { Mistake }
import ./pars { Pars }
import ./picture
import ./report
import ./runs_file { StudentRun }
import ./search
import ./track { Track, Velocity, has_clear_places }
import ./track_file

// Finds the fewest turns around a race track that's drawn on graph paper.
type Command =
  | solve(track: cli.File)                  // print par and a fastest run
  | mark(track: cli.File, runs: cli.File)   // mark students' runs
  | coach(track: cli.File, runs: cli.File)  // show which moves cost students turns
  | draw(track: cli.File, Drawing)          // print an SVG picture of braking places, or of a run

data Drawing {
  velocity: Velocity?,  // show where any run has to brake at this velocity, such as 4,0
  runs: cli.File?,      // draw a student's run from this file, in place of the braking places
  name: cli.AnyText?,   // whose run to draw
}
  where (runs is none) == (name is none), "--runs and --name have to be given together",
    runs is none or velocity is none, "--runs and --name can't be given with --velocity"

Command is cli.Cli

Drawing is cli.Cli {
  velocity as "--velocity X,Y", runs as "--runs RUNS", name as "--name NAME"
}

const exit_no_finish: u8 = 1
const exit_bad_input: u8 = 2
const exit_output_lost: u8 = 3
const exit_too_large: u8 = 4

const too_large = "there isn't enough memory to search this track. Try smaller paper, an outer wall or a lower speed limit"

// The rest is for other programs, and for what this one adds between two checks.
const percent_of_memory = 80

data Output { text: Text, exit_code: u8 = 0 }
type BadInput { message: Text }

fn main() -> u8 {
  command = cli.read<Command>("par") catch e { return cli.report(e) }
  output = tasks.cancel_when(() => run(command), watch_memory) catch bad {
    return complain(exit_bad_input, bad.message)
  }

  io.with_stdout(add => add(output.text)) catch e {
    return complain(exit_output_lost, "the output is incomplete: {e.unquoted()}")
  }

  output.exit_code
}

fn max_bytes() -> Int {
  (runtime.read(:memory_limit) else Int.max_value()) / 100 * percent_of_memory
}

// Ends the program if it's using too much memory. Without this, it would grow until it was killed.
// `tasks.isolated` could stop it too, but would print a stack trace.
fn watch_memory() {
  while tasks.sleep(1ms) == :woke {
    if runtime.read(:resident) is some(bytes) and bytes > max_bytes() {
      tasks.quit(complain(exit_too_large, too_large))
    }
  }
}

// All the work is done inside `serving.yielding`, so that `watch_memory` gets its turns.
fn run(command: Command) -> Output {
  match command {
    :solve(file) => {
      track = load(file, track_file.parse)
      serving.yielding(() => solve(track))
    }
    :mark(file, students) => {
      (track, runs) = (load(file, track_file.parse), load(students, runs_file.parse))
      prove has_clear_places(track)
      prove not runs.is_empty()
      serving.yielding(() => mark(track, runs))
    }
    :coach(file, students) => {
      (track, runs) = (load(file, track_file.parse), load(students, runs_file.parse))
      prove has_clear_places(track)
      prove not runs.is_empty()
      serving.yielding(() => coach(track, runs))
    }
    :draw(file, drawing) => {
      track = load(file, track_file.parse)
      if drawing.runs is some(students) and drawing.name is some(name) {
        one_run = load(students, text => runs_file.named(runs_file.parse(text), name.text()))
        serving.yielding(() => draw_student(track, one_run))
      } else {
        serving.yielding(() => draw(track, drawing.velocity))
      }
    }
  }
}

fn solve(track: Track) -> Output {
  claim never panics

  solution = search.solve(track)
  heading = report.heading(Pars.given_start(track, solution?.par()))
  found = solution else return Output { text: heading, exit_code: exit_no_finish }
  rows = report.fastest_run(found, braking.turns_on(track, found.run))
  Output { text: "{heading}\n{rows}" }
}

fn mark(track: Track, runs: [StudentRun]) -> Output {
  proved require has_clear_places(track)
  proved require not runs.is_empty()
  claim every run in runs {
    result.text.contains("\n{printf.replace_control_chars(run.name)}: ")
  }

  claim never panics

  Output { text: report.marks(track, Class.marked(track, runs)) }
}

fn coach(track: Track, runs: [StudentRun]) -> Output {
  proved require has_clear_places(track)
  proved require not runs.is_empty()
  claim every run in runs {
    result.text.contains("\n{printf.replace_control_chars(run.name)}: ")
  }

  // A run from a place that's cut off from the finish is marked instead.
  var class = Class.coached(track, runs)
  class.find_blunders(track)
  Output { text: report.coaching(track, class, class.totals(track)) }
}

fn draw(track: Track, velocity: Velocity?) -> Output {
  // This search comes first, so that its memory is free again for the next.
  var places = if velocity is some(chosen) { braking.at_velocity(track, chosen) } else { [] }
  solution = search.solve(track)
  if velocity is none and solution is some(found) { places = braking.on_fastest_runs(found) }

  pars = Pars.given_start(track, solution?.par())
  captions = report.captions(track, pars, velocity, not places.is_empty())
  Output {
    text: picture.draw(track, solution?.run else [track.starting_counter()], places, captions),
  }
}

fn draw_student(track: Track, one_run: StudentRun) -> Output {
  runs = [one_run]
  class = Class.coached(track, runs)
  student = class.students[0]
  captions = report.student_captions(track, class.pars, student)
  Output { text: picture.draw_student(track, student, captions) }
}

fn load<T: Owned>(file: cli.File, parse: pure fn(Str) -> T fails Mistake) -> T {
  // Memory isn't watched during a read, and its buffer may be twice the size of the text.
  text = io.read_text(file.path(), max_bytes() / 2) catch e {
    fail BadInput { message: "{e.unquoted()}" }
  }

  serving.yielding(() => parse(text)) catch mistake {
    place = if mistake.line is some(line) { "{file.text()}:{line}" } else { "{file.text()}" }
    fail BadInput { message: "{place}: {mistake.message}" }
  }
}

fn complain(exit_code: u8, message: Str) -> u8 {
  io.report(exit_code, "par: {system.unquoted_line(message)}")
}
