// Runs the real main on a simulated machine, and tests its command line. What each command prints
// is tested in commands/.
import server/scenarios { CommandResult, run_command, start_command, write_file }
import ./commands/tracks { strip }

// Runs a command on a machine that has the files t.track and class.runs.
pub fn run_par(command: Str, track: Str, runs: Str = "") -> CommandResult {
  var result = CommandResult {}
  with_files(track, runs, () => { result = run_command(command) })
  result
}

fn with_files(track: Str, runs: Str, scene: fn()) {
  scenarios.run(main, autostart: false, scene: () => {
    write_file("t.track", track)
    write_file("class.runs", runs)
    scene()
  })
}

test "draw refuses a velocity that isn't one" with scenarios {
  stderr = "par: --velocity must be two whole numbers, such as 4,0 (see --help)\n"
  expect run_par("draw t.track --velocity 4", strip) == CommandResult { exit_code: 2, stderr }
}

test "draw refuses --runs or --name alone, or with --velocity" with scenarios {
  runs = "Ann: 0,1 1,1"
  (options, message) = each(
    ("--runs class.runs", "have to be given together"),
    ("--name Ann", "have to be given together"),
    ("--name Ann --velocity 1,0", "have to be given together"),
    ("--runs class.runs --name Ann --velocity 1,0", "can't be given with --velocity"),
  )
  expect run_par("draw t.track {options}", strip, runs)
    == CommandResult { exit_code: 2, stderr: "par: --runs and --name {message} (see --help)\n" }
}

test "draw refuses a name that isn't that of exactly one run" with scenarios {
  runs = "Ann: 0,0 1,0\nBen: 0,0\nAnn: 0,0 1,1\n"
  (name, message) = each(("Zed", "no run is"), ("ben", "no run is"), ("Ann", "2 runs are"))
  expect run_par("draw t.track --runs class.runs --name {name}", strip, runs)
    == CommandResult { exit_code: 2, stderr: "par: class.runs: {message} named \"{name}\"\n" }
}

test "a reader that goes away ends the tool with 141" with scenarios {
  with_files(strip, "", () => {
    process = start_command("solve t.track")
    process.close_output()
    expect process.wait_for_exit(1m) == 141
  })
}
