import ./helpers { counter, point }

// A sheet of 20 by 10, with a block from 8,4 to 9,6 and a finish line at x = 5.
fn sheet() -> Track {
  block = [point(8, 4), point(9, 4), point(9, 6), point(8, 6)]
  Track {
    top_right: point(20, 10),
    speed_limit: 4,
    start: point(1, 1),
    walls: [Wall.around(block.map(corner => corner.spot()))],
    checkpoints: [Checkpoint { line: path(point(5, 10), point(5, 0)) }],
  }
}

test "each part of the velocity may change by one square" {
  expect sheet().moves(counter(2, 2, 1, 0)).size == 9
  expect sheet().fault(counter(2, 2, 1, 0), point(4, 3)) == none
  expect sheet().fault(counter(2, 2, 1, 0), point(5, 2)) == :too_sharp
  expect sheet().fault(counter(2, 2, 1, 0), point(3, 0)) == :too_sharp
}

test "the speed limit is on the larger part of the velocity" {
  expect sheet().fault(counter(12, 1, 4, 4), point(16, 5)) == none
  expect sheet().fault(counter(12, 1, 4, 0), point(17, 1)) == :too_fast
  expect sheet().fault(counter(12, 9, 0, -4), point(12, 4)) == :too_fast
}

fn velocity(x: SquaresPerTurn, y: SquaresPerTurn) -> Velocity { Velocity { x, y } }

test "a move's length is measured along it, and compared exactly" {
  expect velocity(3, 4).is_shorter_than(velocity(4, 4))
  expect velocity(-3, -1).is_shorter_than(velocity(-3, -2))
  expect not velocity(2, 3).is_shorter_than(velocity(3, 2))
  expect not velocity(3, 5).is_shorter_than(velocity(4, 4))
  expect not velocity(0, 0).is_shorter_than(velocity(0, 0))

  // These have the same number of squares across plus squares up.
  expect velocity(4, 4).is_shorter_than(velocity(3, 5))

  // The longest moves that there are differ by less than a millionth of a square.
  expect velocity(2_000_000, 0).is_shorter_than(velocity(2_000_000, 1))
}

test "a move can't jump a wall, land on one or graze a corner" {
  expect sheet().fault(counter(7, 5, 3, 0), point(10, 5)) == :hits_wall
  expect sheet().fault(counter(7, 5, 1, 0), point(8, 5)) == :hits_wall
  expect sheet().fault(counter(7, 5, 2, 2), point(9, 7)) == :hits_wall
  expect sheet().fault(counter(7, 5, 2, 2), point(9, 8)) == none
}

test "the paper includes its edges" {
  expect sheet().fault(counter(19, 9, 1, 1), point(20, 10)) == none
  expect sheet().fault(counter(19, 9, 1, 1), point(21, 10)) == :leaves_paper
  expect sheet().moves(counter(0, 0, 0, 0)).size == 4
}

test "a move sets the velocity, and counts checkpoints" {
  after = sheet().moved(counter(3, 2, 2, 0), point(6, 1))
  expect after == counter(6, 1, 3, -1, passed: 1)
  expect sheet().is_finished(after) and not sheet().is_finished(sheet().starting_counter())
}

test "a move can be traced back, whether or not it counted a checkpoint" {
  from = counter(3, 2, 2, 0, passed: each(0, 1))
  for to in sheet().moves(from) { expect sheet().possible_origins(to).has(from) }
}
