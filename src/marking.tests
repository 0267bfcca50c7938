import ./track { Squares }
import ./track_file

// Up to a wall at x = 20, with the finish at 12 unless another is given.
fn strip(finish: Str = "12,0 12,2 right") -> Track {
  track_file.parse("paper 30,2\nlimit 5\nstart 0,1\nwall 20,0 20,2\ncheckpoint {finish}")
}

fn blunder_in(track: Track, replayed: Replay) -> Blunder? {
  var lookahead = Lookahead.new(track)
  first_blunder(edit lookahead, replayed)
}

// Marks a run along a strip, given its x after each turn.
fn marked(track: Track, xs: [Squares], from: Squares = 0) -> (Replay, Blunder?) {
  replayed = replay(track, at(from), xs.map(x => at(x)))
  (replayed, blunder_in(Track { ..track, beside: [at(from)] }, replayed))
}

fn at(x: Squares) -> Point { Point { x, y: 1 } }

const way_back = "2,0 2,2 left"

test "a run is over at the finish, even if it's about to crash" {
  (result, blunder) = marked(strip(), [1, 3, 6, 10, 15, 20, 99])
  expect result.ending == :finished and result.run.size == 6 and blunder == none
}

test "a crash is traced to the first move that made it certain" {
  // From 10 at speed 4, a counter can stop at 16. From 15 at speed 5, it can't stop by 19.
  (result, blunder) = marked(strip(way_back), [1, 3, 6, 10, 15, 19, 22])
  expect result.ending == :illegal(:hits_wall, at(22))
  expect blunder == Blunder { move: 5, instead: at(13) }
}

test "a crash that could have been avoided to the last is its own blunder" {
  (result, blunder) = marked(strip(), [1, 1, 0, -1])
  expect result.ending == :illegal(:leaves_paper, at(-1))
  expect blunder == Blunder { move: 4, instead: at(0) }
}

test "a run that stops short, or cheats, may already have been doomed" {
  (short, short_blunder) = marked(strip(way_back), [1, 3, 6, 10, 14])
  expect short.ending == :unfinished and short_blunder?.move == 5

  (cheat, cheat_blunder) = marked(strip(way_back), [1, 3, 6, 10, 14, 14])
  expect cheat.ending == :illegal(:too_sharp, at(14)) and cheat_blunder?.move == 5
}

test "breaking a rule isn't a crash" {
  (sharp, blunder) = marked(strip(), [2])
  expect sharp.ending == :illegal(:too_sharp, at(2)) and blunder == none

  (fast, _) = marked(strip(way_back), [1, 3, 6, 10, 15, 21])
  expect fast.ending == :illegal(:too_fast, at(21))
}

test "a run with no moves is unfinished" {
  (result, blunder) = marked(strip(), [])
  expect result.ending == :unfinished and blunder == none
}

test "a run begins at rest at its own place, with no checkpoints passed" {
  expect replay(strip(), at(9), [at(10), at(12)]).ending == :finished
  expect replay(strip(), at(9), [at(11)]).ending == :illegal(:too_sharp, at(11))

  // This one begins beyond the finish line.
  (result, blunder) = marked(strip(), [18, 20], from: 17)
  expect result.ending == :illegal(:hits_wall, at(20)) and result.run[0] == Counter.at_rest(at(17))
  expect blunder == Blunder { move: 2, instead: at(19) }
}

// The safe move for a counter that's at rest at 5,5, and then crashes by moving to `to`.
fn suggested(walls: Str, to: Point) -> Point? {
  track = track_file.parse("paper 9,9\nlimit 2\nstart 5,5\ncheckpoint 0,9 1,9 up\n{walls}")
  blunder_in(track, replay(track, track.start, [to]))?.instead
}

test "the nearest safe move is suggested, and the gentlest change wins a tie" {
  // 5,5 and 6,6 and 6,4 are each one square from 6,5.
  expect suggested("wall 6,5 7,5", Point { x: 6, y: 5 }) == Point { x: 5, y: 5 }

  // 6,5 and 5,6 are each one square from 6,6, and right comes before up.
  expect suggested("wall 6,6 7,7", Point { x: 6, y: 6 }) == Point { x: 6, y: 5 }
  expect suggested("wall 6,6 6,5", Point { x: 6, y: 6 }) == Point { x: 5, y: 6 }

  // 5,5 and 6,4 and 4,6 are each two squares from 6,6.
  expect suggested("wall 6,6 6,5\nwall 6,6 5,6", Point { x: 6, y: 6 }) == Point { x: 5, y: 5 }
}
