// What `par solve` prints.
import server/scenarios { CommandResult }
import ../main { run_par }
import ./tracks { bend, fence, level_lanes, strip }

test "solve prints par and a fastest run" with scenarios {
  stdout = """
    Par is 5 turns.

    turn  position  velocity  speed
       0       0,1       0,0      0  start
       1       1,1       1,0      1
       2       3,1       2,0      2
       3       6,1       3,0      3  checkpoint 1, checkpoint 2
       4      10,1       4,0      4
       5      14,1       4,0      4  finish

    """
  expect run_par("solve t.track", strip) == CommandResult { stdout }
}

test "solve notes braking that leaves the speed as it was" with scenarios {
  stdout = """
    Par is 6 turns.

    turn  position  velocity  speed
       0       0,0       0,0      0  start
       1       1,1       1,1      1
       2       3,3       2,2      2
       3       5,5       2,2      2
       4       7,7       2,2      2  braking has to begin
       5       8,9       1,2      2
       6      8,11       0,2      2  finish

    """
  expect run_par("solve t.track", fence) == CommandResult { stdout }
}

test "solve notes braking in the smaller part of a move" with scenarios {
  track = "paper 4,5\nlimit 2\nstart 0,0\nwall 0,2 3,2\ncheckpoint 0,5 4,5 up\n"
  stdout = """
    Par is 4 turns.

    turn  position  velocity  speed
       0       0,0       0,0      0  start
       1       1,0       1,0      1
       2       3,1       2,1      2
       3       4,3       1,2      2  braking has to begin
       4       4,5       0,2      2  finish

    """
  expect run_par("solve t.track", track) == CommandResult { stdout }
}

test "solve notes no braking if a move of the same length is safe" with scenarios {
  track = "paper 8,7\nlimit 4\nstart 0,0\nwall 0,4 5,4\ncheckpoint 0,7 8,7 up\n"
  stdout = """
    Par is 4 turns.

    turn  position  velocity  speed
       0       0,0       0,0      0  start
       1       1,1       1,1      1
       2       3,2       2,1      2
       3       6,4       3,2      3
       4       8,7       2,3      3  finish

    """
  expect run_par("solve t.track", track) == CommandResult { stdout }
}

test "solve notes braking only where it begins" with scenarios {
  track = "paper 4,9\nlimit 4\nstart 0,0\nwall 0,8 2,8\ncheckpoint 0,8 0,9 left\n"
  stdout = """
    Par is 6 turns.

    turn  position  velocity  speed
       0       0,0       0,0      0  start
       1       1,1       1,1      1
       2       2,3       1,2      2
       3       3,6       1,3      3  braking has to begin
       4       3,8       0,2      2
       5       2,9      -1,1      1
       6       0,9      -2,0      2  finish

    """
  expect run_par("solve t.track", track) == CommandResult { stdout }
}

test "solve says so if no run finishes" with scenarios {
  track = "{strip}\nwall 8,0 8,2"
  expect run_par("solve t.track", track)
    == CommandResult { exit_code: 1, stdout: "No legal run finishes this track.\n" }
}

const fastest_on_bend = """
  turn  position  velocity  speed
     0       1,2       0,0      0  start
     1       2,2       1,0      1
     2       4,2       2,0      2
     3       7,3       3,1      3  checkpoint 1
     4      10,5       3,2      3
     5      12,7       2,2      2  finish

  """

test "solve says nothing of places that don't beat the start" with scenarios {
  // The second has a slower place, and one that's walled in.
  track = "{bend}\n{each("beside 1,1 1,3", "beside 12,9 7,5")}"
  expect run_par("solve t.track", track)
    == CommandResult { stdout: "Par is 5 turns.\n\n{fastest_on_bend}" }
}

test "solve and draw state the par of a place that beats the start's" with scenarios {
  track = "{bend}\nbeside 1,1 4,2 4,2"
  stdout = "Par from the start is 5 turns.\nPar from 4,2 is 4 turns.\n\n{fastest_on_bend}"
  expect run_par("solve t.track", track) == CommandResult { stdout }

  picture = run_par("draw t.track", track).stdout
  expect picture.contains(">Par from the start is 5 turns. The speed limit is 3.<")
  expect picture.contains(">Par from 4,2 is 4 turns.<") and picture.contains(`d="M100,-200 L200,`)
}

test "a track isn't called impossible if only its start is cut off" with scenarios {
  track = "{bend}\nbeside 4,2\nwall 3,0 3,4"
  stdout = "No legal run finishes from the start.\nPar from 4,2 is 4 turns.\n"
  expect run_par("solve t.track", track) == CommandResult { exit_code: 1, stdout }
  expect run_par("draw t.track", track).stdout.contains(">No legal run finishes from the start. ")
}

test "solve names only the places that can finish, if the start can't" with scenarios {
  stdout = """
    No legal run finishes from the start.
    Par from 9,0 is 2 turns.

    """
  expect run_par("solve t.track", "{level_lanes}\nwall 8,0 8,1")
    == CommandResult { exit_code: 1, stdout }
}
