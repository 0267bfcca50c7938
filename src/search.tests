import ./checkpoint { Checkpoint }
import ./helpers { point }
import ./track { Squares, Wall, path }

fn rightward(x: Squares) -> Checkpoint { Checkpoint { line: path(point(x, 2), point(x, 0)) } }
fn leftward(x: Squares) -> Checkpoint { Checkpoint { line: path(point(x, 0), point(x, 2)) } }

fn straight(speed_limit: Int, checkpoints: [Checkpoint]) -> Track {
  Track { top_right: point(30, 2), speed_limit, start: point(0, 1), walls: [], checkpoints }
}

test "a straight is taken by speeding up on every turn" {
  solution = solve(straight(9, [rightward(15)])) else panic("it can be finished")
  expect solution.run.map(counter => Int(counter.at.x)) == [0, 1, 3, 6, 10, 15]
  expect solution.run.all(counter => counter.at.y == 1)
  expect par_of(straight(9, [rightward(16)])) == 6
}

test "the speed limit slows a run down" {
  expect par_of(straight(2, [rightward(15)])) == 8
  expect par_of(straight(1, [rightward(15)])) == 15
}

test "a search gives up after the most turns that it's allowed" {
  expect par_of(straight(9, [rightward(15)]), 5) == 5
  expect par_of(straight(9, [rightward(15)]), each(0, 4)) == none
}

test "checkpoints that are close together cost no extra turns" {
  expect par_of(straight(9, [rightward(11), rightward(12), rightward(15)])) == 5
}

test "a run turns back for a checkpoint that faces the other way" {
  // It goes to 1, 3, 4, 4 and 3.
  expect par_of(straight(9, [leftward(3)])) == 5
}

test "a track can't be finished if a wall cuts off a checkpoint" {
  fence = Wall.around([point(8, 0).spot(), point(8, 2).spot()])
  expect par_of(Track { ..straight(9, [rightward(15)]), walls: [fence] }) == none
}

test "a checkpoint that's off the paper needs no search, but one on its edge can be crossed" {
  for track in [straight(9, [rightward(31)]), straight(9, [rightward(31), rightward(4)])] {
    expect has_checkpoint_off_paper(track) and par_of(track) == none
  }

  expect par_of(straight(9, [rightward(30)])) == 8
}

test "the finishing move has to be clear past the line too" {
  // The fifth move would cross the line at 12 on its way from 10 to 15.
  fence = Wall.around([point(13, 0).spot(), point(13, 2).spot()])
  solution =
    solve(Track { ..straight(9, [rightward(12)]), walls: [fence] }) else panic("it can be finished")
  expect solution.run.last()?.at.x == 12
}

test "the fastest moves are those of every run that ties for par, and no others" {
  // In three turns, only 1, 2, 4 and 1, 3, 4 and 1, 3, 5 and 1, 3, 6 get to the line.
  track = straight(9, [rightward(4)])
  moves = (solve(track) else panic("it can be finished")).fastest_moves()
  expect Set.of(moves.map(((from, to)) => (Int(from.at.x), Int(to.at.x))))
    == Set.of([(0, 1), (1, 2), (1, 3), (2, 4), (3, 4), (3, 5), (3, 6)])
}

test "nothing is reachable after the finish" {
  expect reachable(straight(2, [rightward(4)])).map(counter => Int(counter.at.x)).max() == 5
}
