// The pictures that `par draw` prints: first of braking, and then of a student's run.
import server/scenarios { CommandResult }
import ../main { run_par }
import ./tracks { bend, kidney, lane_runs, lanes, slow_lane_runs, slow_lanes, strip }

const fastest_picture: Str = embed "pictures/fastest.svg"
const velocity_picture: Str = embed "pictures/velocity.svg"
const student_picture: Str = embed "pictures/student.svg"

fn captions_of(picture: Str) -> List<Str> {
  picture.lines().filter_map(line => line.cut_text(`"start">`).1?.trim_suffix("</text>"))
}

// Draws a run that starts at 0,1 on the strip.
fn picture_of(moves: Str, walls: Str = "") -> Text {
  run_par(
    "draw t.track --runs class.runs --name Ada",
    "{strip}\n{walls}",
    "Ada: 0,1 {moves}",
  ).stdout
}

// The opening lines of a braking picture of the bend, which are all that depend on its height.
fn bend_frame(height: Int) -> Text {
  """
    <svg xmlns="http://www.w3.org/2000/svg" viewBox="-150 -1050 3600 {height}"
      width="720" height="{height / 5}" font-family="sans-serif"
      font-size="50" text-anchor="middle" stroke-linejoin="round" stroke-linecap="round">
    <rect x="-150" y="-1050" width="3600" height="{height}" fill="#ffffff"/>
    """
}

test "each kind of picture is as it's saved in pictures/, byte for byte" with scenarios {
  track = "paper 4,5\nlimit 2\nstart 0,0\nbeside 0,1\nwall 0,2 3,2\ncheckpoint 0,5 4,5 up\n"
  (options, stdout) = each(
    ("", fastest_picture),
    ("--velocity 2,0", velocity_picture),
    ("--runs class.runs --name Bo", student_picture),
  )
  expect run_par("draw t.track {options}", track, "Bo: 0,1 0,1 1,1 3,1 5,2\n")
    == CommandResult { stdout }
}

test "draw prints a picture, whose captions say what it shows" with scenarios {
  blocked = "{strip}\nwall 8,0 8,2"
  roomy = "paper 30,10\nlimit 4\nstart 0,5\ncheckpoint 6,4 6,6 right"
  (track, options, caption, has_disks) = each(
    ("{kidney}", "", "Orange: where one of the fastest runs has to begin braking", true),
    (strip, "", "Orange: where one of the fastest runs has to begin braking", true),
    (roomy, "", "None of the fastest runs ever has to brake", false),
    (blocked, "", "No legal run finishes this track. The speed limit is 4.", false),
    (blocked, "--velocity -2,0", "Orange: where a counter with velocity -2,0 has to brake", true),
    (strip, "--velocity 9,0", "nowhere that a counter with velocity 9,0 has to brake", false),
  )
  result = run_par("draw t.track {options}", track)
  expect result.exit_code == 0 and result.stdout.starts_with("<svg ")
  expect result.stdout.contains(caption) and result.stdout.contains(`"braking"`) == has_disks
}

test "the example has its notes and disks wherever a shorter move is needed" with scenarios {
  rows = run_par("solve t.track", kidney).stdout
  noted = rows.lines().filter(row => row.ends_with("braking has to begin"))
  expect noted.map(row => row.trim().cut(' ').0.to_int()) == [6, 10, 19]

  for (options, disks) in [("", 95), (" --velocity 3,3", 21), (" --velocity 4,0", 45)] {
    expect run_par("draw t.track{options}", kidney).stdout.count(`"braking"`) == disks
  }
}

test "places that don't beat the start only add a line to the braking pictures" with scenarios {
  // The second has a slower place, and one that's walled in.
  track = "{bend}\n{each("beside 1,1 1,3", "beside 12,9 7,5")}"
  command = each("draw t.track", "draw t.track --velocity 3,0")
  (alone, with_places) = (run_par(command, bend).stdout, run_par(command, track))
  expect with_places.exit_code == 0 and with_places.stderr == ""

  // Each is its frame, and then the same drawing and captions. The second is one line taller.
  caveat = `<text x="0" y="500" font-size="65" text-anchor="start">`
    + "Braking is shown only for runs from the start.</text>\n"
  rest = alone.trim_prefix(bend_frame(1500)).trim_suffix("</svg>\n")
  expect with_places.stdout == "{bend_frame(1600)}{rest}{caveat}</svg>\n"
}

test "a braking picture says that it leaves out other lanes, if there are any" with scenarios {
  runway = "paper 9,1\nlimit 3\nstart 3,0\nwall 0,1 9,1\ncheckpoint 1,0 1,1 left\n"
  (line, has_lanes) =
    each(("beside 0,0", true), ("beside 3,0 0,0", true), ("beside 3,0 3,0", false), ("", false))
  track = "{runway}{line}"
  picture = run_par("draw t.track{each(" --velocity 3,0", "")}", track).stdout
  expect (captions_of(picture).last() == "Braking is shown only for runs from the start.")
    == has_lanes
}

test "draw shows one student's moves, with par and the first line of their marks" with scenarios {
  runs = "Ada: 0,1 1,1 3,1\nJo &  <Al>: 0,1 1,2 3,3 9,9\n-X: 1,1 3,1"
  result = run_par(
    "draw t.track --runs class.runs --name '{each("Jo & <Al>", "Jo &  <Al>")}'",
    strip,
    runs,
  )
  expect result.exit_code == 0 and result.stdout.contains(">Par is 5 turns.<")
  expect result.stdout.contains(">Jo &amp; &lt;Al&gt;: crashed on move 2, with 0 of 3 check")
  expect result.stdout.contains(`"student" d="M0,-100 L100,-200 L100,-200"`)
  expect not result.stdout.contains(`"braking"`)

  unmarked = run_par("draw t.track --runs class.runs --name -X", strip, runs).stdout
  expect unmarked.contains(">-X: not marked") and not unmarked.contains(`"student"`)
}

test "a student's picture adds up the losses at a point, and has each better move" with scenarios {
  picture = picture_of("0,1 0,1 1,1 3,1 6,1 10,1 14,1")
  expect picture.count(`"loss"`) == 1 and picture.contains(`y="-82" fill="#000000">2<`)
  expect picture.count(`"better" d="M0,-100 L100,-100" stroke-dasharray`) == 2
  expect picture.contains("Yellow: ") and picture.contains("Dashed: ")
  expect not ["#1565c0", "Blue: ", "spoiled"].any(absent => picture.contains(absent))
}

test "a spoiling move has its cross on the paper, and the best finish is blue" with scenarios {
  (moves, walls, cross) = each(
    ("1,1 3,1 6,1 9,2", "wall 7,1.5 8,1.5", "M858,-242"),
    ("1,1 3,1 6,1 10,3", "", "M758,-242"),
    ("1,1 3,1 6,1 1000000,1", "", "M2958,-142"),
  )
  picture = picture_of(moves, walls)
  expect picture.count(`"spoiled"`) == 1 and picture.contains(`"spoiled" d="` + cross)
  expect picture.contains(`"best" d="M600,-100 L1000,`) and picture.contains("Red cross: ")
  expect picture.contains("Blue: the best finish after move 3, for 5 turns in all.")
}

test "on a track that can't be finished, a student's picture has no coaching" with scenarios {
  picture = picture_of("1,1 3,1 6,1 8,1 9,1", "wall 8,0 8,2")
  expect picture.contains(`"student" d="M0,-100 L100,-100 L300,-100 L600,-100 L800,-100"`)
  expect picture.contains(">No legal run finishes") and picture.contains(">Ada: crashed on move 4")
  expect picture.count("class=") == 1
}

test "a student's picture has its square where the run began, and says so" with scenarios {
  runs = "{lane_runs}\nLost: 5,0"
  (name, square, captions) = each(
    ("Near", "M860,-40 ", "Near: finished in 3 turns, 1 over par. Began at 9,0.|Square: where"),
    ("Far", "M160,-40 ", "Par from 2,0 is 5 turns.|Far: finished in 5 turns, on par. Began at"),
    ("Shut in", "M-40,-40 ", "passed. Began at 0,0.|No legal run finishes from 0,0.|Square: "),
    ("Lost", "M260,-40 ", "doesn&#39;t begin at the start, 3,0.|Square: the start."),
  )
  picture = run_par("draw t.track --runs class.runs --name '{name}'", lanes, runs).stdout
  squares = picture.lines().filter(line => line.contains(`stroke="#263238" stroke-width="8"`))
  expect squares.size == 1 and squares[0].contains(square)
  expect captions_of(picture).join("|").contains(captions)
}

test "a student's picture states the par of their own slower place, and no other's" with scenarios {
  picture = run_par("draw t.track --runs class.runs --name Bo", slow_lanes, slow_lane_runs).stdout
  expect captions_of(picture).filter(line => line.starts_with("Par "))
    == ["Par is 3 turns.", "Par from 0,1 is 5 turns."]
}
