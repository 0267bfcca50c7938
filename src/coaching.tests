import ./helpers { along, point }
import ./marking { replay }
import ./track_file

// Coaches a run that starts at 0,0 on a strip. Par is 4, and the paper ends at 12.
fn coached(moves: [Point], finish: Str = "9,0 9,2 right") -> Coaching {
  track = track_file.parse("paper 12,2\nlimit 3\nstart 0,0\ncheckpoint {finish}")
  replayed = replay(track, track.start, moves)
  coach(chart_for(track, [replayed]) else panic("it can be finished"), replayed)
}

// The number of each move that lost turns, how many it lost, and where the better move ends.
pub fn blame(given: Coaching) -> List<(Int, Int, Point)> {
  given.losses.map(loss => (Int(loss.step.move), loss.turns, loss.step.better.at))
}

pub fn best_way(given: Coaching) -> List<Point> {
  (given.best_finish else panic("it should have a best finish")).way.map(counter => counter.at)
}

test "a run that's on par needs no coaching" {
  expect coached(along([1, 3, 6, 9, 99]))
    == Coaching { losses: [], spoiler: none, best_finish: none }
}

test "each move is blamed for the turns that it adds to the best finish" {
  result = coached(along([0, 1, 2, 3, 5, 7, 9]))
  expect blame(result) == [(1, 1, point(1, 0)), (3, 1, point(3, 0)), (4, 1, point(4, 0))]
  expect result.spoiler == none and result.best_finish == none
}

test "a run that stops short is shown the gentlest of the fastest ways home" {
  expect best_way(coached([])) == along([0, 1, 3, 6, 9])

  // From 4, going to 7 would be as fast, but going to 6 keeps the velocity.
  result = coached(along([1, 2]))
  expect best_way(result) == along([2, 4, 6, 9]) and result.best_finish?.turns_in_all() == 5
}

test "an illegal move spoils a run, and the best finish begins with the move nearest to it" {
  result = coached([point(1, 0), point(3, 0), point(6, 5)])
  expect result.spoiler?.fault == :too_sharp and result.spoiler?.step.move == 3
  expect best_way(result) == [point(3, 0), point(6, 1), point(9, 2)]
    and result.best_finish?.after == 2
}

test "a legal move spoils a run if it leaves no way to finish, and nothing after it is judged" {
  // From 11 at speed 3, a counter can't stay on the paper.
  result = coached(along([1, 3, 5, 8, 11, 13]), "2,0 2,2 left")
  expect result.spoiler?.step.to == point(11, 0)
    and result.spoiler is some(spoiler)
    and spoiler.fault == none
  expect result.losses.all(loss => loss.step.move < 5) and result.best_finish?.after == 4
}
