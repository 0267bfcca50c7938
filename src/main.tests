// These tests run the real main on a simulated machine.
import server/scenarios { CommandResult, run_command, start_command, write_file }
import ./commands/tracks { bend, fence, kidney, strip }

// Runs a command on a machine that has the files t.track and class.runs.
pub fn run_par(command: Str, track: Str, runs: Str = "") -> CommandResult {
  var result = CommandResult {}
  with_files(track, runs, () => { result = run_command(command) })
  result
}

fn with_files(track: Str, runs: Str, scene: fn()) {
  scenarios.run(main, autostart: false, scene: () => {
    write_file("t.track", track)
    write_file("class.runs", runs)
    scene()
  })
}

fn with_tool(scene: fn()) {
  scenarios.run(
    main,
    autostart: false,
    files: [("kidney", kidney.bytes), ("strip", strip.bytes)],
    scene,
  )
}

test "mark and coach refuse a file with no runs" with scenarios {
  with_tool(() => {
    write_file("class.runs", each("#1: 0,0 1,1 3,3\n#2: 0,0 1,0\n", "# Period 3\r#Ada: 0,0\r", ""))
    write_file("fence", each(fence, "{fence}wall 0,8 8,8"))  // The second can't be finished.
    stderr = "par: class.runs: there are no runs (# begins a comment)\n"
    expect run_command("{each("mark", "coach")} fence class.runs")
      == CommandResult { exit_code: 2, stderr }
  })
}

test "a mistake in the track is reported ahead of a file with no runs" with scenarios {
  with_tool(() => {
    write_file("bad", "{strip}\nwall 8,0")
    write_file("runs", "")
    expect run_command("{each("mark", "coach")} bad runs")
      == CommandResult { exit_code: 2, stderr: "par: bad:7: a wall needs at least two corners\n" }
  })
}

test "a # puts one run aside, and the rest are reported on" with scenarios {
  with_tool(() => {
    write_file("fence", fence)
    write_file("runs", "#Ada: 0,0 1,1\nBo: 1,1 3,3\n")
    stdout = "Par is 6 turns.\n\nBo: not marked, since the run doesn't begin at the start, 0,0.\n"
    expect run_command("mark fence runs") == CommandResult { stdout }
  })
}

test "draw refuses a velocity that isn't one" with scenarios {
  with_tool(() => {
    stderr = "par: --velocity must be two whole numbers, such as 4,0 (see --help)\n"
    expect run_command("draw strip --velocity 4") == CommandResult { exit_code: 2, stderr }
  })
}

test "draw refuses a name that isn't that of exactly one run" with scenarios {
  with_tool(() => {
    write_file("runs", "Ann: 0,0 1,0\nBen: 0,0\nAnn: 0,0 1,1\n")
    (name, message) = each(("Zed", "no run is"), ("ben", "no run is"), ("Ann", "2 runs are"))
    expect run_command("draw strip --runs runs --name {name}")
      == CommandResult { exit_code: 2, stderr: "par: runs: {message} named \"{name}\"\n" }
  })
}

test "draw refuses --runs or --name alone, or with --velocity" with scenarios {
  with_tool(() => {
    write_file("runs", "Ann: 0,1 1,1")
    (options, message) = each(
      ("--runs runs", "have to be given together"),
      ("--name Ann", "have to be given together"),
      ("--name Ann --velocity 1,0", "have to be given together"),
      ("--runs runs --name Ann --velocity 1,0", "can't be given with --velocity"),
    )
    expect run_command("draw strip {options}")
      == CommandResult { exit_code: 2, stderr: "par: --runs and --name {message} (see --help)\n" }
  })
}

test "a mistake names its file and line" with scenarios {
  with_tool(() => {
    write_file("bad", "{strip}\nwall 8,0")
    write_file("empty", "")
    expect run_command("solve bad")
      == CommandResult { exit_code: 2, stderr: "par: bad:7: a wall needs at least two corners\n" }
    expect run_command("mark strip bad").stderr.starts_with("par: bad:1: expected a name")
    expect run_command("solve empty")
      == CommandResult { exit_code: 2, stderr: "par: empty: there's no paper line\n" }
    expect run_command("solve x")
      == CommandResult { exit_code: 2, stderr: "par: x: no such file or folder\n" }
  })
}

test "a reader that goes away ends the tool with 141" with scenarios {
  with_tool(() => {
    process = start_command("solve strip")
    process.close_output()
    expect process.wait_for_exit(1m) == 141
  })
}

// Runs a command on the files bend.track and class.runs.
fn on_bend(command: Str, lines: Str, runs: Str = "") -> CommandResult {
  write_file("bend.track", "{bend}\n{lines}")
  write_file("class.runs", runs)
  run_command(command)
}

test "a beside line that's wrong is a mistake in the track" with scenarios {
  with_tool(() => {
    (command, lines, message) = each(
      ("mark bend.track class.runs", "beside 1,3 1,4", "7: the place 1,4 is on a wall"),
      ("solve bend.track", "beside 1,1 1,-1", "7: the place 1,-1 is off the paper"),
      ("coach bend.track class.runs", "beside 1,1\nbeside 1,3", "8: there's already a beside line"),
    )
    expect on_bend(command, lines, "Ada: 1,2 2,2")
      == CommandResult { exit_code: 2, stderr: "par: bend.track:{message}\n" }
  })
}

const stray_line = "this indented line comes after a line that begins with #, so put a # on it too, or indent the comment"

test "a # on only the first line of a wall is a mistake" with scenarios {
  with_tool(() => {
    write_file("t.track", kidney.replace("wall 8,8.5", "#wall 8,8.5"))
    expect run_command("{each("solve", "draw")} t.track")
      == CommandResult { exit_code: 2, stderr: "par: t.track:10: {stray_line}\n" }
  })
}

test "a # on only the first line of a run is a mistake" with scenarios {
  with_tool(() => {
    runs = "Ada: 1,2 2,2 4,2\n#Bo: 1,2 2,2 4,2\n  7,3 10,5 12,7\n"
    command = each("mark bend.track", "coach bend.track", "draw bend.track --name Ada --runs")
    expect on_bend("{command} class.runs", "beside 1,1 1,3", runs)
      == CommandResult { exit_code: 2, stderr: "par: class.runs:3: {stray_line}\n" }
  })
}

test "a run goes on past blank lines, indented comments and comments after words" with scenarios {
  with_tool(() => {
    runs = """
      # Period 3
      Ada: 1,2 2,2 4,2  # the straight

        # the bend
        7,3 10,5 12,7
      #Bo: 1,2 2,2 4,2
        #7,3 10,5
      #  12,7
      Cy: 1,3 2,3
        4,3

      """
    stdout = """
      Par is 5 turns.

      Ada: finished in 5 turns, on par.

      Cy: didn't finish. The run ends after 2 turns, with 0 of 2 checkpoints passed. Began at 1,3.

      """
    expect on_bend("mark bend.track class.runs", "beside 1,1 1,3", runs) == CommandResult { stdout }
  })
}

test "no student is lost from files whose lines end with CR alone" with scenarios {
  with_tool(() => {
    write_file(
      "t.track",
      "# The bend\rpaper 12,9\rlimit 3\rstart 1,2\rbeside 1,1 1,3\rwall 0,4 8,4\r  8,9\r"
        + "checkpoint 5,0 5,4 right\rcheckpoint 8,7 12,7 up\r",
    )
    write_file(
      "class.runs",
      "Ada: 1,2 2,2\r# Second table\rBo: 1,1 2,1 4,1  # the straight\r"
        + "  7,2 10,4 12,7\r\nCy: 1,3 2,3\r",
    )
    stdout = """
      Par is 5 turns.

      Ada: didn't finish. The run ends after 1 turn, with 0 of 2 checkpoints passed.

      Bo: finished in 5 turns, on par. Began at 1,1.

      Cy: didn't finish. The run ends after 1 turn, with 0 of 2 checkpoints passed. Began at 1,3.

      """
    expect run_command("mark t.track class.runs") == CommandResult { stdout }
  })
}

test "a comment on the first line ends at a CR" with scenarios {
  with_tool(() => {
    write_file("fence", fence)
    write_file("class.runs", "# Period 3\rAda: 0,0 1,1\rBo: 0,0 1,0\r")
    stdout = """
      Par is 6 turns.

      Ada: didn't finish. The run ends after 1 turn, with 0 of 1 checkpoint passed.

      Bo: didn't finish. The run ends after 1 turn, with 0 of 1 checkpoint passed.

      """
    expect run_command("mark fence class.runs") == CommandResult { stdout }
  })
}

test "a mistake's line is counted through any mix of line endings" with scenarios {
  with_tool(() => {
    runs = "Ada: 1,2 2,2\r\n  4,2\r#Bo: 1,2 2,2 4,2\n\r\n  # the bend\r\t7,3 10,5 12,7\n"
    expect on_bend("coach bend.track class.runs", "beside 1,1 1,3", runs)
      == CommandResult { exit_code: 2, stderr: "par: class.runs:6: {stray_line}\n" }
  })
}

test "a misspelled beside line is told the right word" with scenarios {
  with_tool(() => {
    message = `expected paper, limit, start, beside, wall or checkpoint, but found "besides"`
    expect on_bend("solve bend.track", "besides 1,1 1,3")
      == CommandResult { exit_code: 2, stderr: "par: bend.track:7: {message}\n" }
  })
}
