// These tests run the real main on a simulated machine.
import server/scenarios { CommandResult, run_command, start_command, write_file }
import ./commands/tracks { bend, fence, kidney, lane_runs, lanes, strip }

// Runs a command on a machine that has the files t.track and class.runs.
pub fn run_par(command: Str, track: Str, runs: Str = "") -> CommandResult {
  var result = CommandResult {}
  with_files(track, runs, () => { result = run_command(command) })
  result
}

fn with_files(track: Str, runs: Str, scene: fn()) {
  scenarios.run(main, autostart: false, scene: () => {
    write_file("t.track", track)
    write_file("class.runs", runs)
    scene()
  })
}

fn with_tool(scene: fn()) {
  scenarios.run(
    main,
    autostart: false,
    files: [("kidney", kidney.bytes), ("strip", strip.bytes)],
    scene,
  )
}

test "mark and coach refuse a file with no runs" with scenarios {
  with_tool(() => {
    write_file("class.runs", each("#1: 0,0 1,1 3,3\n#2: 0,0 1,0\n", "# Period 3\r#Ada: 0,0\r", ""))
    write_file("fence", each(fence, "{fence}wall 0,8 8,8"))  // The second can't be finished.
    stderr = "par: class.runs: there are no runs (# begins a comment)\n"
    expect run_command("{each("mark", "coach")} fence class.runs")
      == CommandResult { exit_code: 2, stderr }
  })
}

test "a mistake in the track is reported ahead of a file with no runs" with scenarios {
  with_tool(() => {
    write_file("bad", "{strip}\nwall 8,0")
    write_file("runs", "")
    expect run_command("{each("mark", "coach")} bad runs")
      == CommandResult { exit_code: 2, stderr: "par: bad:7: a wall needs at least two corners\n" }
  })
}

test "a # puts one run aside, and the rest are reported on" with scenarios {
  with_tool(() => {
    write_file("fence", fence)
    write_file("runs", "#Ada: 0,0 1,1\nBo: 1,1 3,3\n")
    stdout = "Par is 6 turns.\n\nBo: not marked, since the run doesn't begin at the start, 0,0.\n"
    expect run_command("mark fence runs") == CommandResult { stdout }
  })
}

test "draw prints a picture, whose captions say what it shows" with scenarios {
  with_tool(() => {
    write_file("blocked", "{strip}\nwall 8,0 8,2")
    write_file("roomy", "paper 30,10\nlimit 4\nstart 0,5\ncheckpoint 6,4 6,6 right")
    (arguments, caption, has_disks) = each(
      ("kidney", "Orange: where one of the fastest runs has to begin braking", true),
      ("strip", "Orange: where one of the fastest runs has to begin braking", true),
      ("roomy", "None of the fastest runs ever has to brake", false),
      ("blocked", "No legal run finishes this track. The speed limit is 4.", false),
      ("blocked --velocity -2,0", "Orange: where a counter with velocity -2,0 has to brake", true),
      ("strip --velocity 9,0", "nowhere that a counter with velocity 9,0 has to brake", false),
    )
    result = run_command("draw {arguments}")
    expect result.exit_code == 0 and result.stdout.starts_with("<svg ")
    expect result.stdout.contains(caption) and result.stdout.contains(`"braking"`) == has_disks
  })
}

test "the example has its notes and disks wherever a shorter move is needed" with scenarios {
  with_tool(() => {
    rows = run_command("solve kidney").stdout
    noted = rows.lines().filter(row => row.ends_with("braking has to begin"))
    expect noted.map(row => row.trim().cut(' ').0.to_int()) == [6, 10, 19]

    for (options, disks) in [("", 95), (" --velocity 3,3", 21), (" --velocity 4,0", 45)] {
      expect run_command("draw kidney{options}").stdout.count(`"braking"`) == disks
    }
  })
}

test "draw refuses a velocity that isn't one" with scenarios {
  with_tool(() => {
    stderr = "par: --velocity must be two whole numbers, such as 4,0 (see --help)\n"
    expect run_command("draw strip --velocity 4") == CommandResult { exit_code: 2, stderr }
  })
}

test "draw shows one student's moves, with par and the first line of their marks" with scenarios {
  with_tool(() => {
    write_file("runs", "Ada: 0,1 1,1 3,1\nJo &  <Al>: 0,1 1,2 3,3 9,9\n-X: 1,1 3,1")
    result = run_command("draw strip --runs runs --name '{each("Jo & <Al>", "Jo &  <Al>")}'")
    expect result.exit_code == 0 and result.stdout.contains(">Par is 5 turns.<")
    expect result.stdout.contains(">Jo &amp; &lt;Al&gt;: crashed on move 2, with 0 of 3 check")
    expect result.stdout.contains(`"student" d="M0,-100 L100,-200 L100,-200"`)
    expect not result.stdout.contains(`"braking"`)

    unmarked = run_command("draw strip --runs runs --name -X").stdout
    expect unmarked.contains(">-X: not marked") and not unmarked.contains(`"student"`)
  })
}

// Draws a run that starts at 0,1 on the strip.
fn picture_of(moves: Str, walls: Str = "") -> Text {
  write_file("track", "{strip}\n{walls}")
  write_file("runs", "Ada: 0,1 {moves}")
  run_command("draw track --runs runs --name Ada").stdout
}

test "a student's picture adds up the losses at a point, and has each better move" with scenarios {
  with_tool(() => {
    picture = picture_of("0,1 0,1 1,1 3,1 6,1 10,1 14,1")
    expect picture.count(`"loss"`) == 1 and picture.contains(`y="-82" fill="#000000">2<`)
    expect picture.count(`"better" d="M0,-100 L100,-100" stroke-dasharray`) == 2
    expect picture.contains("Yellow: ") and picture.contains("Dashed: ")
    expect not ["#1565c0", "Blue: ", "spoiled"].any(absent => picture.contains(absent))
  })
}

test "a spoiling move has its cross on the paper, and the best finish is blue" with scenarios {
  with_tool(() => {
    (moves, walls, cross) = each(
      ("1,1 3,1 6,1 9,2", "wall 7,1.5 8,1.5", "M858,-242"),
      ("1,1 3,1 6,1 10,3", "", "M758,-242"),
      ("1,1 3,1 6,1 1000000,1", "", "M2958,-142"),
    )
    picture = picture_of(moves, walls)
    expect picture.count(`"spoiled"`) == 1 and picture.contains(`"spoiled" d="` + cross)
    expect picture.contains(`"best" d="M600,-100 L1000,`) and picture.contains("Red cross: ")
    expect picture.contains("Blue: the best finish after move 3, for 5 turns in all.")
  })
}

test "on a track that can't be finished, a student's picture has no coaching" with scenarios {
  with_tool(() => {
    picture = picture_of("1,1 3,1 6,1 8,1 9,1", "wall 8,0 8,2")
    expect picture.contains(`"student" d="M0,-100 L100,-100 L300,-100 L600,-100 L800,-100"`)
    expect picture.contains(">No legal run finishes")
      and picture.contains(">Ada: crashed on move 4")
    expect picture.count("class=") == 1
  })
}

test "draw refuses a name that isn't that of exactly one run" with scenarios {
  with_tool(() => {
    write_file("runs", "Ann: 0,0 1,0\nBen: 0,0\nAnn: 0,0 1,1\n")
    (name, message) = each(("Zed", "no run is"), ("ben", "no run is"), ("Ann", "2 runs are"))
    expect run_command("draw strip --runs runs --name {name}")
      == CommandResult { exit_code: 2, stderr: "par: runs: {message} named \"{name}\"\n" }
  })
}

test "draw refuses --runs or --name alone, or with --velocity" with scenarios {
  with_tool(() => {
    write_file("runs", "Ann: 0,1 1,1")
    (options, message) = each(
      ("--runs runs", "have to be given together"),
      ("--name Ann", "have to be given together"),
      ("--name Ann --velocity 1,0", "have to be given together"),
      ("--runs runs --name Ann --velocity 1,0", "can't be given with --velocity"),
    )
    expect run_command("draw strip {options}")
      == CommandResult { exit_code: 2, stderr: "par: --runs and --name {message} (see --help)\n" }
  })
}

test "a mistake names its file and line" with scenarios {
  with_tool(() => {
    write_file("bad", "{strip}\nwall 8,0")
    write_file("empty", "")
    expect run_command("solve bad")
      == CommandResult { exit_code: 2, stderr: "par: bad:7: a wall needs at least two corners\n" }
    expect run_command("mark strip bad").stderr.starts_with("par: bad:1: expected a name")
    expect run_command("solve empty")
      == CommandResult { exit_code: 2, stderr: "par: empty: there's no paper line\n" }
    expect run_command("solve x")
      == CommandResult { exit_code: 2, stderr: "par: x: no such file or folder\n" }
  })
}

test "a reader that goes away ends the tool with 141" with scenarios {
  with_tool(() => {
    process = start_command("solve strip")
    process.close_output()
    expect process.wait_for_exit(1m) == 141
  })
}

const fastest_on_bend = """
  turn  position  velocity  speed
     0       1,2       0,0      0  start
     1       2,2       1,0      1
     2       4,2       2,0      2
     3       7,3       3,1      3  checkpoint 1
     4      10,5       3,2      3
     5      12,7       2,2      2  finish

  """

// Runs a command on the files bend.track and class.runs.
fn on_bend(command: Str, lines: Str, runs: Str = "") -> CommandResult {
  write_file("bend.track", "{bend}\n{lines}")
  write_file("class.runs", runs)
  run_command(command)
}

test "a beside line that's wrong is a mistake in the track" with scenarios {
  with_tool(() => {
    (command, lines, message) = each(
      ("mark bend.track class.runs", "beside 1,3 1,4", "7: the place 1,4 is on a wall"),
      ("solve bend.track", "beside 1,1 1,-1", "7: the place 1,-1 is off the paper"),
      ("coach bend.track class.runs", "beside 1,1\nbeside 1,3", "8: there's already a beside line"),
    )
    expect on_bend(command, lines, "Ada: 1,2 2,2")
      == CommandResult { exit_code: 2, stderr: "par: bend.track:{message}\n" }
  })
}

test "places that don't beat the start only add a line to the braking pictures" with scenarios {
  with_tool(() => {
    // The second has a slower place, and one that's walled in.
    lines = each("beside 1,1 1,3", "beside 12,9 7,5")
    expect on_bend("solve bend.track", lines)
      == CommandResult { stdout: "Par is 5 turns.\n\n{fastest_on_bend}" }
    caption = `<text x="0" y="500" font-size="65" text-anchor="start">`
      + "Braking is shown only for runs from the start.</text>"
    for command in ["draw bend.track", "draw bend.track --velocity 3,0"] {
      // The picture is one line taller.
      stdout = on_bend(command, "").stdout
        .replace(`3600 1500"`, `3600 1600"`)
        .replace(`height="1500"`, `height="1600"`)
        .replace(`height="300"`, `height="320"`)
        .replace("</svg>", "{caption}\n</svg>")
      expect on_bend(command, lines) == CommandResult { stdout }
    }
  })
}

test "a student's picture has its square where the run began, and says so" with scenarios {
  with_tool(() => {
    write_file("lanes", lanes)
    write_file("runs", "{lane_runs}\nLost: 5,0")
    (name, square, captions) = each(
      ("Near", "M860,-40 ", "Near: finished in 3 turns, 1 over par. Began at 9,0.|Square: where"),
      ("Far", "M160,-40 ", "Par from 2,0 is 5 turns.|Far: finished in 5 turns, on par. Began at"),
      ("Shut in", "M-40,-40 ", "passed. Began at 0,0.|No legal run finishes from 0,0.|Square: "),
      ("Lost", "M260,-40 ", "doesn&#39;t begin at the start, 3,0.|Square: the start."),
    )
    picture = run_command("draw lanes --runs runs --name '{name}'").stdout
    squares = picture.lines().filter(line => line.contains(`stroke="#263238" stroke-width="8"`))
    expect squares.size == 1 and squares[0].contains(square)
    expect captions_of(picture).join("|").contains(captions)
  })
}

const stray_line = "this indented line comes after a line that begins with #, so put a # on it too, or indent the comment"

test "a # on only the first line of a wall is a mistake" with scenarios {
  with_tool(() => {
    write_file("t.track", kidney.replace("wall 8,8.5", "#wall 8,8.5"))
    expect run_command("{each("solve", "draw")} t.track")
      == CommandResult { exit_code: 2, stderr: "par: t.track:10: {stray_line}\n" }
  })
}

test "a # on only the first line of a run is a mistake" with scenarios {
  with_tool(() => {
    runs = "Ada: 1,2 2,2 4,2\n#Bo: 1,2 2,2 4,2\n  7,3 10,5 12,7\n"
    command = each("mark bend.track", "coach bend.track", "draw bend.track --name Ada --runs")
    expect on_bend("{command} class.runs", "beside 1,1 1,3", runs)
      == CommandResult { exit_code: 2, stderr: "par: class.runs:3: {stray_line}\n" }
  })
}

test "a run goes on past blank lines, indented comments and comments after words" with scenarios {
  with_tool(() => {
    runs = """
      # Period 3
      Ada: 1,2 2,2 4,2  # the straight

        # the bend
        7,3 10,5 12,7
      #Bo: 1,2 2,2 4,2
        #7,3 10,5
      #  12,7
      Cy: 1,3 2,3
        4,3

      """
    stdout = """
      Par is 5 turns.

      Ada: finished in 5 turns, on par.

      Cy: didn't finish. The run ends after 2 turns, with 0 of 2 checkpoints passed. Began at 1,3.

      """
    expect on_bend("mark bend.track class.runs", "beside 1,1 1,3", runs) == CommandResult { stdout }
  })
}

test "no student is lost from files whose lines end with CR alone" with scenarios {
  with_tool(() => {
    write_file(
      "t.track",
      "# The bend\rpaper 12,9\rlimit 3\rstart 1,2\rbeside 1,1 1,3\rwall 0,4 8,4\r  8,9\r"
        + "checkpoint 5,0 5,4 right\rcheckpoint 8,7 12,7 up\r",
    )
    write_file(
      "class.runs",
      "Ada: 1,2 2,2\r# Second table\rBo: 1,1 2,1 4,1  # the straight\r"
        + "  7,2 10,4 12,7\r\nCy: 1,3 2,3\r",
    )
    stdout = """
      Par is 5 turns.

      Ada: didn't finish. The run ends after 1 turn, with 0 of 2 checkpoints passed.

      Bo: finished in 5 turns, on par. Began at 1,1.

      Cy: didn't finish. The run ends after 1 turn, with 0 of 2 checkpoints passed. Began at 1,3.

      """
    expect run_command("mark t.track class.runs") == CommandResult { stdout }
  })
}

test "a comment on the first line ends at a CR" with scenarios {
  with_tool(() => {
    write_file("fence", fence)
    write_file("class.runs", "# Period 3\rAda: 0,0 1,1\rBo: 0,0 1,0\r")
    stdout = """
      Par is 6 turns.

      Ada: didn't finish. The run ends after 1 turn, with 0 of 1 checkpoint passed.

      Bo: didn't finish. The run ends after 1 turn, with 0 of 1 checkpoint passed.

      """
    expect run_command("mark fence class.runs") == CommandResult { stdout }
  })
}

test "a mistake's line is counted through any mix of line endings" with scenarios {
  with_tool(() => {
    runs = "Ada: 1,2 2,2\r\n  4,2\r#Bo: 1,2 2,2 4,2\n\r\n  # the bend\r\t7,3 10,5 12,7\n"
    expect on_bend("coach bend.track class.runs", "beside 1,1 1,3", runs)
      == CommandResult { exit_code: 2, stderr: "par: class.runs:6: {stray_line}\n" }
  })
}

// Par is 3 from the start and from 4,0. It's 4 from 2,1, and 5 from 0,1 and 0,2.
fn on_slow_lanes(command: Str) -> CommandResult {
  write_file(
    "t.track",
    "paper 12,2\nlimit 3\nstart 4,1\nbeside 0,1 0,2 4,0 2,1\ncheckpoint 10,0 10,2 right\n",
  )
  write_file("class.runs", "Cy: 2,1 4,1\nBo: 0,1 1,1 3,1\nDi: 4,0 5,0\n")
  run_command(command)
}

fn captions_of(picture: Str) -> List<Str> {
  picture.lines().filter_map(line => line.cut_text(`"start">`).1?.trim_suffix("</text>"))
}

test "a student's picture states the par of their own slower place, and no other's" with scenarios {
  with_tool(() => {
    picture = on_slow_lanes("draw t.track --runs class.runs --name Bo").stdout
    expect captions_of(picture).filter(line => line.starts_with("Par "))
      == ["Par is 3 turns.", "Par from 0,1 is 5 turns."]
  })
}

test "a braking picture says that it leaves out other lanes, if there are any" with scenarios {
  with_tool(() => {
    track = "paper 9,1\nlimit 3\nstart 3,0\nwall 0,1 9,1\ncheckpoint 1,0 1,1 left\n"
    (line, has_lanes) =
      each(("beside 0,0", true), ("beside 3,0 0,0", true), ("beside 3,0 3,0", false), ("", false))
    write_file("t.track", "{track}{line}")
    picture = run_command("draw t.track{each(" --velocity 3,0", "")}").stdout
    expect (captions_of(picture).last() == "Braking is shown only for runs from the start.")
      == has_lanes
  })
}

test "a misspelled beside line is told the right word" with scenarios {
  with_tool(() => {
    message = `expected paper, limit, start, beside, wall or checkpoint, but found "besides"`
    expect on_bend("solve bend.track", "besides 1,1 1,3")
      == CommandResult { exit_code: 2, stderr: "par: bend.track:7: {message}\n" }
  })
}
