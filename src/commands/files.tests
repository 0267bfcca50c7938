// How the commands read their files: mistakes, comments and line endings.
import server/scenarios { CommandResult }
import ../main { run_par }
import ./tracks { bend, fence, kidney, strip, three_abreast }

test "a mistake names its file and line" with scenarios {
  bad = "{strip}\nwall 8,0"
  expect run_par("solve t.track", bad)
    == CommandResult { exit_code: 2, stderr: "par: t.track:7: a wall needs at least two corners\n" }
  expect run_par("mark t.track class.runs", strip, bad).stderr
    .starts_with("par: class.runs:1: expected a name")
  expect run_par("solve t.track", "")
    == CommandResult { exit_code: 2, stderr: "par: t.track: there's no paper line\n" }
  expect run_par("solve x", strip)
    == CommandResult { exit_code: 2, stderr: "par: x: no such file or folder\n" }
}

test "a mistake in the track is reported ahead of a file with no runs" with scenarios {
  track = "{strip}\nwall 8,0"
  runs = ""
  expect run_par("{each("mark", "coach")} t.track class.runs", track, runs)
    == CommandResult { exit_code: 2, stderr: "par: t.track:7: a wall needs at least two corners\n" }
}

test "mark and coach refuse a file with no runs" with scenarios {
  runs = each("#1: 0,0 1,1 3,3\n#2: 0,0 1,0\n", "# Period 3\r#Ada: 0,0\r", "")
  track = each(fence, "{fence}wall 0,8 8,8")  // The second can't be finished.
  stderr = "par: class.runs: there are no runs (# begins a comment)\n"
  expect run_par("{each("mark", "coach")} t.track class.runs", track, runs)
    == CommandResult { exit_code: 2, stderr }
}

test "a beside line that's wrong is a mistake in the track" with scenarios {
  (command, lines, message) = each(
    ("mark t.track class.runs", "beside 1,3 1,4", "7: the place 1,4 is on a wall"),
    ("solve t.track", "beside 1,1 1,-1", "7: the place 1,-1 is off the paper"),
    ("coach t.track class.runs", "beside 1,1\nbeside 1,3", "8: there's already a beside line"),
  )
  expect run_par(command, "{bend}\n{lines}", "Ada: 1,2 2,2")
    == CommandResult { exit_code: 2, stderr: "par: t.track:{message}\n" }
}

test "a misspelled beside line is told the right word" with scenarios {
  message = `expected paper, limit, start, beside, wall or checkpoint, but found "besides"`
  expect run_par("solve t.track", "{bend}\nbesides 1,1 1,3")
    == CommandResult { exit_code: 2, stderr: "par: t.track:7: {message}\n" }
}

test "a # puts one run aside, and the rest are reported on" with scenarios {
  runs = "#Ada: 0,0 1,1\nBo: 1,1 3,3\n"
  stdout = "Par is 6 turns.\n\nBo: not marked, since the run doesn't begin at the start, 0,0.\n"
  expect run_par("mark t.track class.runs", fence, runs) == CommandResult { stdout }
}

test "a run goes on past blank lines, indented comments and comments after words" with scenarios {
  runs = """
    # Period 3
    Ada: 1,2 2,2 4,2  # the straight

      # the bend
      7,3 10,5 12,7
    #Bo: 1,2 2,2 4,2
      #7,3 10,5
    #  12,7
    Cy: 1,3 2,3
      4,3

    """
  stdout = """
    Par is 5 turns.

    Ada: finished in 5 turns, on par.

    Cy: didn't finish. The run ends after 2 turns, with 0 of 2 checkpoints passed. Began at 1,3.

    """
  expect run_par("mark t.track class.runs", three_abreast, runs) == CommandResult { stdout }
}

const stray_line = "this indented line comes after a line that begins with #, so put a # on it too, or indent the comment"

test "a # on only the first line of a wall is a mistake" with scenarios {
  track = kidney.replace("wall 8,8.5", "#wall 8,8.5")
  expect run_par("{each("solve", "draw")} t.track", track)
    == CommandResult { exit_code: 2, stderr: "par: t.track:10: {stray_line}\n" }
}

test "a # on only the first line of a run is a mistake" with scenarios {
  runs = "Ada: 1,2 2,2 4,2\n#Bo: 1,2 2,2 4,2\n  7,3 10,5 12,7\n"
  command = each("mark t.track", "coach t.track", "draw t.track --name Ada --runs")
  expect run_par("{command} class.runs", three_abreast, runs)
    == CommandResult { exit_code: 2, stderr: "par: class.runs:3: {stray_line}\n" }
}

test "no student is lost from files whose lines end with CR alone" with scenarios {
  track = "# The bend\rpaper 12,9\rlimit 3\rstart 1,2\rbeside 1,1 1,3\rwall 0,4 8,4\r  8,9\r"
    + "checkpoint 5,0 5,4 right\rcheckpoint 8,7 12,7 up\r"
  runs = "Ada: 1,2 2,2\r# Second table\rBo: 1,1 2,1 4,1  # the straight\r"
    + "  7,2 10,4 12,7\r\nCy: 1,3 2,3\r"
  stdout = """
    Par is 5 turns.

    Ada: didn't finish. The run ends after 1 turn, with 0 of 2 checkpoints passed.

    Bo: finished in 5 turns, on par. Began at 1,1.

    Cy: didn't finish. The run ends after 1 turn, with 0 of 2 checkpoints passed. Began at 1,3.

    """
  expect run_par("mark t.track class.runs", track, runs) == CommandResult { stdout }
}

test "a comment on the first line ends at a CR" with scenarios {
  runs = "# Period 3\rAda: 0,0 1,1\rBo: 0,0 1,0\r"
  stdout = """
    Par is 6 turns.

    Ada: didn't finish. The run ends after 1 turn, with 0 of 1 checkpoint passed.

    Bo: didn't finish. The run ends after 1 turn, with 0 of 1 checkpoint passed.

    """
  expect run_par("mark t.track class.runs", fence, runs) == CommandResult { stdout }
}

test "a mistake's line is counted through any mix of line endings" with scenarios {
  runs = "Ada: 1,2 2,2\r\n  4,2\r#Bo: 1,2 2,2 4,2\n\r\n  # the bend\r\t7,3 10,5 12,7\n"
  expect run_par("coach t.track class.runs", three_abreast, runs)
    == CommandResult { exit_code: 2, stderr: "par: class.runs:6: {stray_line}\n" }
}
