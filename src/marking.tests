import ./helpers { point }
import ./track { Squares }
import ./track_file

// Up to a wall at x = 20, with the finish at 12 unless another is given.
fn dead_end(finish: Str = "12,0 12,2 right") -> Track {
  track_file.parse("paper 30,2\nlimit 5\nstart 0,1\nwall 20,0 20,2\ncheckpoint {finish}")
}

fn blunder_in(track: Track, replayed: Replay) -> Blunder? {
  var lookahead = Lookahead.new(track)
  first_blunder(edit lookahead, replayed)
}

// Marks a run along a strip, given its x after each turn.
fn marked(track: Track, xs: [Squares], from: Squares = 0) -> (Replay, Blunder?) {
  replayed = replay(track, point(from, 1), xs.map(x => point(x, 1)))
  (replayed, blunder_in(Track { ..track, beside: [point(from, 1)] }, replayed))
}

const way_back = "2,0 2,2 left"

test "a run is over at the finish, even if it's about to crash" {
  (result, blunder) = marked(dead_end(), [1, 3, 6, 10, 15, 20, 99])
  expect result.ending == :finished and result.run.size == 6 and blunder == none
}

test "a crash is traced to the first move that made it certain" {
  // From 10 at speed 4, a counter can stop at 16. From 15 at speed 5, it can't stop by 19.
  (result, blunder) = marked(dead_end(way_back), [1, 3, 6, 10, 15, 19, 22])
  expect result.ending == :illegal(:hits_wall, point(22, 1))
  expect blunder == Blunder { move: 5, instead: point(13, 1) }
}

test "a crash that could have been avoided to the last is its own blunder" {
  (result, blunder) = marked(dead_end(), [1, 1, 0, -1])
  expect result.ending == :illegal(:leaves_paper, point(-1, 1))
  expect blunder == Blunder { move: 4, instead: point(0, 1) }
}

test "a run that stops short, or cheats, may already have been doomed" {
  (short, short_blunder) = marked(dead_end(way_back), [1, 3, 6, 10, 14])
  expect short.ending == :unfinished and short_blunder?.move == 5

  (cheat, cheat_blunder) = marked(dead_end(way_back), [1, 3, 6, 10, 14, 14])
  expect cheat.ending == :illegal(:too_sharp, point(14, 1)) and cheat_blunder?.move == 5
}

test "breaking a rule isn't a crash" {
  (sharp, blunder) = marked(dead_end(), [2])
  expect sharp.ending == :illegal(:too_sharp, point(2, 1)) and blunder == none

  (fast, _) = marked(dead_end(way_back), [1, 3, 6, 10, 15, 21])
  expect fast.ending == :illegal(:too_fast, point(21, 1))
}

test "a run with no moves is unfinished" {
  (result, blunder) = marked(dead_end(), [])
  expect result.ending == :unfinished and blunder == none
}

test "a run begins at rest at its own place, with no checkpoints passed" {
  expect replay(dead_end(), point(9, 1), [point(10, 1), point(12, 1)]).ending == :finished
  expect replay(dead_end(), point(9, 1), [point(11, 1)]).ending
    == :illegal(:too_sharp, point(11, 1))

  // This one begins beyond the finish line.
  (result, blunder) = marked(dead_end(), [18, 20], from: 17)
  expect result.ending == :illegal(:hits_wall, point(20, 1))
    and result.run[0] == Counter.at_rest(point(17, 1))
  expect blunder == Blunder { move: 2, instead: point(19, 1) }
}

// The safe move for a counter that's at rest at 5,5, and then crashes by moving to `to`.
fn suggested(walls: Str, to: Point) -> Point? {
  track = track_file.parse("paper 9,9\nlimit 2\nstart 5,5\ncheckpoint 0,9 1,9 up\n{walls}")
  blunder_in(track, replay(track, track.start, [to]))?.instead
}

test "the nearest safe move is suggested, and the gentlest change wins a tie" {
  // 5,5 and 6,6 and 6,4 are each one square from 6,5.
  expect suggested("wall 6,5 7,5", point(6, 5)) == point(5, 5)

  // 6,5 and 5,6 are each one square from 6,6, and right comes before up.
  expect suggested("wall 6,6 7,7", point(6, 6)) == point(6, 5)
  expect suggested("wall 6,6 6,5", point(6, 6)) == point(5, 6)

  // 5,5 and 6,4 and 4,6 are each two squares from 6,6.
  expect suggested("wall 6,6 6,5\nwall 6,6 5,6", point(6, 6)) == point(5, 5)
}
