// What `par coach` prints.
import server/scenarios { CommandResult }
import ../main { run_par }
import ./tracks {
  bend, kidney, kidney_runs, lane_runs, lanes, level_lane_runs, level_lanes, slow_lane_runs,
  slow_lanes, three_abreast,
}

test "coach blames each slow move, and shows the way home to a run that stops short"
    with scenarios {
  track = """
    paper 12,2
    limit 3
    start 0,0
    checkpoint 9,0 9,2 right
    """
  runs = """
    Ann: 0,0 1,0 3,0 6,0 9,0 99,99
    Ben: 0,0 0,0 1,0 2,0 3,0 5,0 7,0 9,0
    Cat: 0,0 1,0 3,0
    Dev: 0,0
    Eve: 1,0 3,0
    """
  stdout = """
    Par is 4 turns.

    Ann: finished in 4 turns, on par.

    Ben: finished in 7 turns, 3 over par.
      Move 1, to 0,0, lost 1 turn. Better was 1,0.
      Move 3, to 2,0, lost 1 turn. Better was 3,0.
      Move 4, to 3,0, lost 1 turn. Better was 4,0.

    Cat: didn't finish. The run ends after 2 turns, with 0 of 1 checkpoint passed.
      Best finish after move 2, for 4 turns in all: 6,0 9,0

    Dev: didn't finish. The run ends after 0 turns, with 0 of 1 checkpoint passed.
      Best finish after move 0, for 4 turns in all: 1,0 3,0 6,0 9,0

    Eve: not marked, since the run doesn't begin at the start, 0,0.

    Toward the finish: 3 turns lost, 0 runs spoiled.

    """
  expect run_par("coach t.track class.runs", track, runs) == CommandResult { stdout }
}

test "coach gives the reason for an illegal move" with scenarios {
  track = """
    paper 12,3
    limit 3
    start 0,0
    wall 4,1.5 8,1.5
    checkpoint 11,0 11,3 right
    """
  runs = """
    Sharp: 0,0 1,0 2,0 5,0 8,0
    Fast: 0,0 1,0 3,0 6,0 10,0
    Wall: 0,0 1,0 3,1 6,2
    Edge: 0,0 1,0 3,-1
    """
  stdout = """
    Par is 5 turns.

    Sharp: broke a rule on move 3, with 0 of 1 checkpoint passed.
      Move 2, to 2,0, lost 1 turn. Better was 3,0.
      Move 3, to 5,0, changes the velocity from 1,0 to 3,0. Better was 4,0.
      Best finish after move 2, for 6 turns in all: 4,0 6,0 8,0 11,0

    Fast: broke a rule on move 4, with 0 of 1 checkpoint passed.
      Move 4, to 10,0, has speed 4, and the limit is 3. Better was 9,0.
      Best finish after move 3, for 5 turns in all: 9,0 12,0

    Wall: crashed on move 3, with 0 of 1 checkpoint passed.
      Move 3, to 6,2, touches a wall. Better was 6,1.
      Best finish after move 2, for 5 turns in all: 6,1 9,1 12,1

    Edge: crashed on move 2, with 0 of 1 checkpoint passed.
      Move 2, to 3,-1, leaves the paper. Better was 3,0.
      Best finish after move 1, for 5 turns in all: 3,0 5,0 8,0 11,0

    Toward the finish: 1 turn lost, 4 runs spoiled.

    """
  expect run_par("coach t.track class.runs", track, runs) == CommandResult { stdout }
}

test "coach finds where the example's runs went wrong" with scenarios {
  stdout = """
    Par is 33 turns.

    Ada: finished in 35 turns, 2 over par.
      Move 32, to 7,7, lost 2 turns. Better was 9,6.

    Bo: crashed on move 8, with 0 of 4 checkpoints passed.
      Move 6, to 33,4, left no way to finish. Better was 32,5.
      Best finish after move 5, for 33 turns in all: 32,5 36,7 39,10 41,13 42,17 42,20 41,22 39,23 36,23 32,22 29,21 26,19 23,17 20,16 17,16 15,17 14,18 13,20 13,22 12,23 10,23 8,22 7,20 6,17 6,14 7,10 9,6 12,2

    Cy: broke a rule on move 3, with 0 of 4 checkpoints passed.
      Move 3, to 19,4, changes the velocity from 2,0 to 4,0. Better was 18,4.
      Best finish after move 2, for 33 turns in all: 18,4 22,4 26,4 31,5 35,7 38,10 40,13 41,17 41,20 40,22 38,23 35,23 32,22 29,21 26,19 23,17 20,16 17,16 15,17 14,18 13,20 13,22 12,23 10,23 8,22 7,20 6,17 6,14 7,10 9,6 12,2

    Toward checkpoint 1: 0 turns lost, 2 runs spoiled.
    Toward checkpoint 2: 0 turns lost, 0 runs spoiled.
    Toward checkpoint 3: 0 turns lost, 0 runs spoiled.
    Toward the finish: 2 turns lost, 0 runs spoiled.

    """
  expect run_par("coach t.track class.runs", kidney, kidney_runs) == CommandResult { stdout }
}

test "coach charges for a missed checkpoint" with scenarios {
  track = """
    paper 14,4
    limit 3
    start 0,0
    checkpoint 4,2 4,4 right
    checkpoint 5,0 5,4 right
    checkpoint 10,0 10,4 right
    """
  runs = """
    Missed: 0,0 1,0 3,0 6,0 9,0 11,0
    Both: 0,0 1,1 3,2 5,3 7,3 9,3 10,3
    Late: 0,0 1,1 3,3 6,5
    """
  stdout = """
    Par is 5 turns.

    Missed: didn't finish. The run ends after 5 turns, with 0 of 3 checkpoints passed.
      Move 2, to 3,0, lost 5 turns. Better was 3,1.
      Move 3, to 6,0, lost 5 turns. Better was 4,0.
      Move 4, to 9,0, lost 2 turns. Better was 8,0.
      Best finish after move 5, for 17 turns in all: 12,0 12,0 11,0 9,0 6,0 4,0 3,0 3,1 4,2 5,3 7,4 10,4

    Both: finished in 6 turns, 1 over par.
      Move 5, to 9,3, lost 1 turn. Better was 10,3.

    Late: crashed on move 3, with 0 of 3 checkpoints passed.
      Move 3, to 6,5, leaves the paper. Better was 6,4.
      Best finish after move 2, for 5 turns in all: 6,4 9,4 12,4

    Toward checkpoint 1: 12 turns lost, 1 run spoiled.
    Toward checkpoint 2: 0 turns lost, 0 runs spoiled.
    Toward the finish: 1 turn lost, 0 runs spoiled.

    """
  expect run_par("coach t.track class.runs", track, runs) == CommandResult { stdout }
}

test "coach totals each lap by itself" with scenarios {
  track = """
    paper 8,1
    limit 3
    start 0,0
    checkpoint 5,0 5,1 right
    checkpoint 1,0 1,1 left
    checkpoint 5,0 5,1 right
    checkpoint 1,0 1,1 left
    """
  runs = """
    Two laps: 0,0 1,0 3,0 5,0 6,0 6,0 5,0 3,0 1,0 0,0 0,0 1,0 3,0 5,0 6,0 6,0 5,0 3,0 1,0
    One lap: 0,0 1,0 3,0 4,0 5,0 5,0 4,0 2,0 1,0
    Hasty: 0,0 1,0 3,0 6,0 8,0 9,0
    """
  stdout = """
    Par is 16 turns.

    Two laps: finished in 18 turns, 2 over par.
      Move 3, to 5,0, lost 1 turn. Better was 4,0.
      Move 8, to 1,0, lost 1 turn. Better was 2,0.

    One lap: didn't finish. The run ends after 8 turns, with 2 of 4 checkpoints passed.
      Best finish after move 8, for 16 turns in all: 1,0 2,0 4,0 5,0 5,0 4,0 3,0 1,0

    Hasty: crashed on move 5, with 1 of 4 checkpoints passed.
      Move 3, to 6,0, left no way to finish. Better was 4,0.
      Best finish after move 2, for 16 turns in all: 4,0 5,0 5,0 4,0 2,0 1,0 1,0 2,0 4,0 5,0 5,0 4,0 3,0 1,0

    Toward checkpoint 1: 1 turn lost, 1 run spoiled.
    Toward checkpoint 2: 1 turn lost, 0 runs spoiled.
    Toward checkpoint 3: 0 turns lost, 0 runs spoiled.
    Toward the finish: 0 turns lost, 0 runs spoiled.

    """
  expect run_par("coach t.track class.runs", track, runs) == CommandResult { stdout }
}

test "coach prints just what mark does on a track that can't be finished" with scenarios {
  track = """
    paper 10,2
    limit 3
    start 0,0
    wall 7,0 7,2
    checkpoint 9,0 9,2 right
    """
  runs = """
    Ann: 0,0 1,0 3,0 6,0 8,0
    Ben: 0,0 1,0
    """
  stdout = """
    No legal run finishes this track.

    Ann: crashed on move 4, with 0 of 1 checkpoint passed.
      The move from 6,0 to 8,0 touches a wall.
      After move 3, to 6,0, a crash could no longer be avoided.
      On move 3, going to 5,0 would have been safe.

    Ben: didn't finish. The run ends after 1 turn, with 0 of 1 checkpoint passed.

    """
  expect run_par("{each("coach", "mark")} t.track class.runs", track, runs)
    == CommandResult { stdout }
}

test "coach takes each run from its own place, and totals them all" with scenarios {
  runs = """
    Ada: 1,2 1,2 2,2 4,2 7,3 10,5 12,7
    Bo: 1,1 2,1 4,1 7,1 10,1 13,1
    Cy: 1,3 2,3 4,3 6,3 8,3 10,4 11,6 11,8
    Di: 1,3 2,4
    Ed: 1,1
    Flo: 2,2 4,2
    """
  stdout = """
    Par is 5 turns.

    Ada: finished in 6 turns, 1 over par.
      Move 1, to 1,2, lost 1 turn. Better was 2,2.

    Bo: crashed on move 5, with 1 of 2 checkpoints passed. Began at 1,1.
      Move 3, to 7,1, lost 1 turn. Better was 7,2.
      Move 4, to 10,1, left no way to finish. Better was 9,2.
      Best finish after move 3, for 6 turns in all: 9,2 11,4 12,7

    Cy: finished in 7 turns, 2 over par. Began at 1,3.
      Move 1, to 2,3, lost 1 turn. Better was 2,2.
      Move 4, to 8,3, lost 1 turn. Better was 9,4.

    Di: crashed on move 1, with 0 of 2 checkpoints passed. Began at 1,3.
      Move 1, to 2,4, touches a wall. Better was 2,2.
      Best finish after move 0, for 5 turns in all: 2,2 4,2 7,3 10,5 12,7

    Ed: didn't finish. The run ends after 0 turns, with 0 of 2 checkpoints passed. Began at 1,1.
      Best finish after move 0, for 5 turns in all: 2,1 4,1 6,2 9,4 12,7

    Flo: not marked, since the run doesn't begin at the start, 1,2.

    Toward checkpoint 1: 3 turns lost, 1 run spoiled.
    Toward the finish: 1 turn lost, 1 run spoiled.

    """
  expect run_par("coach t.track class.runs", three_abreast, runs) == CommandResult { stdout }
}

test "coach prints just what mark does if no place can finish" with scenarios {
  track = "beside 1,3 1,2\n  1,3 1,0\n{bend}\nwall 8,5 12,5"
  runs = "Ada: 1,2 2,2\nBo: 1,0 2,0 4,0\nCy: 1,3 2,4\nDi: 1,1 2,1\n"
  stdout = """
    No legal run finishes this track.

    Ada: didn't finish. The run ends after 1 turn, with 0 of 2 checkpoints passed.

    Bo: didn't finish. The run ends after 2 turns, with 0 of 2 checkpoints passed. Began at 1,0.

    Cy: crashed on move 1, with 0 of 2 checkpoints passed. Began at 1,3.
      The move from 1,3 to 2,4 touches a wall.
      Until that move, a crash could still be avoided.
      On move 1, going to 2,3 would have been safe.

    Di: not marked, since the run doesn't begin at the start, 1,2.

    """
  expect run_par("{each("coach", "mark")} t.track class.runs", track, runs)
    == CommandResult { stdout }
}

test "coach blames no move for where a run began" with scenarios {
  stdout = """
    Par from the start is 4 turns.
    Par from 9,0 is 2 turns.
    Par from 2,0 is 5 turns.

    Near: finished in 3 turns, 1 over par. Began at 9,0.
      Move 2, to 11,0, lost 1 turn. Better was 12,0.

    Far: finished in 5 turns, on par. Began at 2,0.

    Shut in: crashed on move 1, with 0 of 1 checkpoint passed. Began at 0,0.
      The move from 0,0 to 1,0 touches a wall.
      Until that move, a crash could still be avoided.
      On move 1, going to 0,0 would have been safe.
      No legal run finishes from 0,0.

    Toward the finish: 1 turn lost, 0 runs spoiled.

    """
  expect run_par("coach t.track class.runs", lanes, lane_runs) == CommandResult { stdout }
}

test "coach helps a run from beside a start that's cut off" with scenarios {
  track = "{lanes}\nwall 8,0 8,1"
  runs = "Ann: 3,0\nBen: 9,0 9,0"
  stdout = """
    No legal run finishes from the start.
    Par from 9,0 is 2 turns.

    Ann: didn't finish. The run ends after 0 turns, with 0 of 1 checkpoint passed.
      No legal run finishes from 3,0.

    Ben: didn't finish. The run ends after 1 turn, with 0 of 1 checkpoint passed. Began at 9,0.
      Move 1, to 9,0, lost 1 turn. Better was 10,0.
      Best finish after move 1, for 3 turns in all: 10,0 12,0

    Toward the finish: 1 turn lost, 0 runs spoiled.

    """
  expect run_par("coach t.track class.runs", track, runs) == CommandResult { stdout }
}

test "coach states the par of each slower place where a run began" with scenarios {
  stdout = """
    Par is 3 turns.
    Par from 0,1 is 5 turns.
    Par from 2,1 is 4 turns.

    Cy: broke a rule on move 1, with 0 of 1 checkpoint passed. Began at 2,1.
      Move 1, to 4,1, changes the velocity from 0,0 to 2,0. Better was 3,1.
      Best finish after move 0, for 4 turns in all: 3,1 5,1 7,1 10,1

    Bo: didn't finish. The run ends after 2 turns, with 0 of 1 checkpoint passed. Began at 0,1.
      Best finish after move 2, for 5 turns in all: 5,1 7,1 10,1

    Di: didn't finish. The run ends after 1 turn, with 0 of 1 checkpoint passed. Began at 4,0.
      Best finish after move 1, for 3 turns in all: 7,0 10,0

    Toward the finish: 0 turns lost, 1 run spoiled.

    """
  expect run_par("coach t.track class.runs", slow_lanes, slow_lane_runs) == CommandResult { stdout }
}

test "coach gives no line to a place whose par equals the start's, and keeps the track's order"
    with scenarios {
  stdout = """
    Par from the start is 4 turns.
    Par from 2,0 is 5 turns.
    Par from 9,0 is 2 turns.

    Near: finished in 3 turns, 1 over par. Began at 9,0.
      Move 2, to 11,0, lost 1 turn. Better was 12,0.

    Level: finished in 4 turns, on par. Began at 4,1.

    Far: didn't finish. The run ends after 2 turns, with 0 of 1 checkpoint passed. Began at 2,0.
      Best finish after move 2, for 5 turns in all: 7,0 9,0 12,0

    Shut in: crashed on move 1, with 0 of 1 checkpoint passed. Began at 0,0.
      The move from 0,0 to 1,0 touches a wall.
      Until that move, a crash could still be avoided.
      On move 1, going to 0,0 would have been safe.
      No legal run finishes from 0,0.

    Toward the finish: 1 turn lost, 0 runs spoiled.

    """
  expect run_par("coach t.track class.runs", level_lanes, level_lane_runs)
    == CommandResult { stdout }
}
