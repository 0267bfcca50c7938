// What `par mark` prints.
import server/scenarios { CommandResult }
import ../main { run_par }
import ./tracks {
  lane_runs, lanes, level_lane_runs, level_lanes, slow_lane_runs, slow_lanes, strip, three_abreast,
}

test "mark describes every way that a run can end" with scenarios {
  track = "{strip}\nwall 7,1.5 8,1.5"
  runs = """
    Ada: 0,1 1,1 3,1 6,1 10,1 14,1 18,1
    Bo: 0,1 1,1 3,1 6,1 9,1 12,1 15,1
    Cy: 0,1 1,1 3,1 6,1 9,2
    Di: 0,1 1,0 3,0 6,0 9,1 12,2 15,3
    Ed: 0,1 1,1 4,1
    Flo: 0,1 1,1 3,1 6,1 10,1 15,1
    Gus: 0,1 1,1 3,1 4,1
    Hal\u{1b}: 1,1 3,1
    """
  stdout = """
    Par is 5 turns.

    Ada: finished in 5 turns, on par.

    Bo: finished in 6 turns, 1 over par.

    Cy: crashed on move 4, with 2 of 3 checkpoints passed.
      The move from 6,1 to 9,2 touches a wall.
      Until that move, a crash could still be avoided.
      On move 4, going to 9,1 would have been safe.

    Di: crashed on move 6, with 2 of 3 checkpoints passed.
      The move from 12,2 to 15,3 leaves the paper.
      Until that move, a crash could still be avoided.
      On move 6, going to 15,2 would have been safe.

    Ed: broke a rule on move 2, with 0 of 3 checkpoints passed.
      The move from 1,1 to 4,1 changes the velocity from 1,0 to 3,0.

    Flo: broke a rule on move 5, with 2 of 3 checkpoints passed.
      The move from 10,1 to 15,1 has speed 5, and the limit is 4.

    Gus: didn't finish. The run ends after 3 turns, with 1 of 3 checkpoints passed.

    Hal\u{fffd}: not marked, since the run doesn't begin at the start, 0,1.

    """
  expect run_par("mark t.track class.runs", track, runs) == CommandResult { stdout }
}

test "mark still marks runs on a track that can't be finished" with scenarios {
  track = "{strip}\nwall 8,0 8,2"
  runs = "Ada: 0,1 1,1 3,1 6,1 8,1"
  stdout = """
    No legal run finishes this track.

    Ada: crashed on move 4, with 2 of 3 checkpoints passed.
      The move from 6,1 to 8,1 touches a wall.
      After move 3, to 6,1, a crash could no longer be avoided.
      On move 3, going to 5,1 would have been safe.

    """
  expect run_par("mark t.track class.runs", track, runs) == CommandResult { stdout }
}

test "mark takes a run from a place beside the start, and says where it began" with scenarios {
  runs = """
    Ada: 1,2 2,2 4,2 7,3 10,5 12,7
    Bo: 1,1 2,1 4,1 7,2 10,4 12,7
    Cy: 1,3 2,3 4,3 6,3 8,3 10,4 11,6 11,8
    Di: 1,0 2,0 4,0
    """
  stdout = """
    Par is 5 turns.

    Ada: finished in 5 turns, on par.

    Bo: finished in 5 turns, on par. Began at 1,1.

    Cy: finished in 7 turns, 2 over par. Began at 1,3.

    Di: not marked, since the run doesn't begin at the start, 1,2.

    """
  expect run_par("mark t.track class.runs", three_abreast, runs) == CommandResult { stdout }
}

test "mark describes every way that a run from beside the start can end" with scenarios {
  runs = """
    Ada: 1,3 2,4
    Bo: 1,1 2,1 4,1 7,1 10,1 13,1
    Cy: 1,3 3,3
    Di: 1,1
    """
  stdout = """
    Par is 5 turns.

    Ada: crashed on move 1, with 0 of 2 checkpoints passed. Began at 1,3.
      The move from 1,3 to 2,4 touches a wall.
      Until that move, a crash could still be avoided.
      On move 1, going to 2,3 would have been safe.

    Bo: crashed on move 5, with 1 of 2 checkpoints passed. Began at 1,1.
      The move from 10,1 to 13,1 leaves the paper.
      After move 4, to 10,1, a crash could no longer be avoided.
      On move 4, going to 9,1 would have been safe.

    Cy: broke a rule on move 1, with 0 of 2 checkpoints passed. Began at 1,3.
      The move from 1,3 to 3,3 changes the velocity from 0,0 to 2,0.

    Di: didn't finish. The run ends after 0 turns, with 0 of 2 checkpoints passed. Began at 1,1.

    """
  expect run_par("mark t.track class.runs", three_abreast, runs) == CommandResult { stdout }
}

test "mark measures a run against the par from its own place, and states it" with scenarios {
  stdout = """
    Par from the start is 4 turns.
    Par from 9,0 is 2 turns.
    Par from 2,0 is 5 turns.

    Near: finished in 3 turns, 1 over par. Began at 9,0.

    Far: finished in 5 turns, on par. Began at 2,0.

    Shut in: crashed on move 1, with 0 of 1 checkpoint passed. Began at 0,0.
      The move from 0,0 to 1,0 touches a wall.
      Until that move, a crash could still be avoided.
      On move 1, going to 0,0 would have been safe.

    """
  expect run_par("mark t.track class.runs", lanes, lane_runs) == CommandResult { stdout }
}

test "mark states no par for a slower place that nobody finished from" with scenarios {
  stdout = """
    Par is 3 turns.

    Cy: broke a rule on move 1, with 0 of 1 checkpoint passed. Began at 2,1.
      The move from 2,1 to 4,1 changes the velocity from 0,0 to 2,0.

    Bo: didn't finish. The run ends after 2 turns, with 0 of 1 checkpoint passed. Began at 0,1.

    Di: didn't finish. The run ends after 1 turn, with 0 of 1 checkpoint passed. Began at 4,0.

    """
  expect run_par("mark t.track class.runs", slow_lanes, slow_lane_runs) == CommandResult { stdout }
}

test "mark gives no line to a place whose par equals the start's" with scenarios {
  stdout = """
    Par from the start is 4 turns.
    Par from 9,0 is 2 turns.

    Near: finished in 3 turns, 1 over par. Began at 9,0.

    Level: finished in 4 turns, on par. Began at 4,1.

    Far: didn't finish. The run ends after 2 turns, with 0 of 1 checkpoint passed. Began at 2,0.

    Shut in: crashed on move 1, with 0 of 1 checkpoint passed. Began at 0,0.
      The move from 0,0 to 1,0 touches a wall.
      Until that move, a crash could still be avoided.
      On move 1, going to 0,0 would have been safe.

    """
  expect run_par("mark t.track class.runs", level_lanes, level_lane_runs)
    == CommandResult { stdout }
}

test "mark counts one checkpoint at an instant, and tells a rule breaker who was doomed"
    with scenarios {
  track = """
    paper 30,2
    limit 5
    start 0,1
    wall 20,0 20,2
    checkpoint 6,0 6,2 right
    checkpoint 5,0 7,2 right
    checkpoint 2,0 2,2 left
    """
  runs = """
    Same instant: 0,1 1,1 3,1 6,1
    In order: 0,1 1,2 3,2 6,2 9,2
    Doomed: 0,1 1,1 3,1 6,1 10,1 14,1 14,1
    No points:
    """
  stdout = """
    Par is 8 turns.

    Same instant: didn't finish. The run ends after 3 turns, with 1 of 3 checkpoints passed.

    In order: didn't finish. The run ends after 4 turns, with 2 of 3 checkpoints passed.

    Doomed: broke a rule on move 6, with 1 of 3 checkpoints passed.
      The move from 14,1 to 14,1 changes the velocity from 4,0 to 0,0.
      After move 5, to 14,1, a crash could no longer be avoided.
      On move 5, going to 13,1 would have been safe.

    No points: not marked, since the run doesn't begin at the start, 0,1.

    """
  expect run_par("mark t.track class.runs", track, runs) == CommandResult { stdout }
}
