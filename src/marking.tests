import ./track { Squares }
import ./track_file

// Marks a run along a strip, given its x after each turn. The finish is at 12, and the wall at 20.
fn marked(xs: [Squares], finish: Str = "12,0 12,2 right", from: Squares = 0) -> Mark {
  file = "paper 30,2\nlimit 5\nstart 0,1\nwall 20,0 20,2\ncheckpoint {finish}"
  var lookahead = Lookahead.new(track_file.parse(file))
  mark(edit lookahead, at(from), xs.map(x => at(x)))
}

fn at(x: Squares) -> Point { Point { x, y: 1 } }

const way_back = "2,0 2,2 left"

test "a run is over at the finish, even if it's about to crash" {
  result = marked([1, 3, 6, 10, 15, 20, 99])
  expect result.ending == :finished and result.run.size == 6 and result.blunder == none
}

test "a crash is traced to the first move that made it certain" {
  // From 10 at speed 4, a counter can stop at 16. From 15 at speed 5, it can't stop by 19.
  result = marked([1, 3, 6, 10, 15, 19, 22], way_back)
  expect result.ending == :illegal(:hits_wall, at(22))
  expect result.blunder == Blunder { move: 5, instead: at(13) }
}

test "a crash that could have been avoided to the last is its own blunder" {
  result = marked([1, 1, 0, -1])
  expect result.ending == :illegal(:leaves_paper, at(-1))
  expect result.blunder == Blunder { move: 4, instead: at(0) }
}

test "a run that stops short, or cheats, may already have been doomed" {
  expect marked([1, 3, 6, 10, 14], way_back).ending == :unfinished
  expect marked([1, 3, 6, 10, 14], way_back).blunder?.move == 5
  expect marked([1, 3, 6, 10, 14, 14], way_back).ending == :illegal(:too_sharp, at(14))
  expect marked([1, 3, 6, 10, 14, 14], way_back).blunder?.move == 5
}

test "breaking a rule isn't a crash" {
  expect marked([2]).ending == :illegal(:too_sharp, at(2)) and marked([2]).blunder == none
  expect marked([1, 3, 6, 10, 15, 21], way_back).ending == :illegal(:too_fast, at(21))
}

test "a run with no moves is unfinished" {
  expect marked([]).ending == :unfinished and marked([]).blunder == none
}

test "a run begins at rest at its own place, with no checkpoints passed" {
  expect marked([10, 12], from: 9).ending == :finished
  expect marked([11], from: 9).ending == :illegal(:too_sharp, at(11))

  // This one begins beyond the finish line.
  result = marked([18, 20], from: 17)
  expect result.ending == :illegal(:hits_wall, at(20)) and result.run[0] == Counter.at_rest(at(17))
  expect result.blunder == Blunder { move: 2, instead: at(19) }
}

// The advice for a counter that's at rest at 5,5, and then crashes by moving to `to`.
fn advice(walls: Str, to: Point) -> Point? {
  file = "paper 9,9\nlimit 2\nstart 5,5\ncheckpoint 0,9 1,9 up\n{walls}"
  var lookahead = Lookahead.new(track_file.parse(file))
  mark(edit lookahead, Point { x: 5, y: 5 }, [to]).blunder?.instead
}

test "the nearest safe move is suggested, and the gentlest change wins a tie" {
  // 5,5 and 6,6 and 6,4 are each one square from 6,5.
  expect advice("wall 6,5 7,5", Point { x: 6, y: 5 }) == Point { x: 5, y: 5 }

  // 6,5 and 5,6 are each one square from 6,6, and right comes before up.
  expect advice("wall 6,6 7,7", Point { x: 6, y: 6 }) == Point { x: 6, y: 5 }
  expect advice("wall 6,6 6,5", Point { x: 6, y: 6 }) == Point { x: 5, y: 6 }

  // 5,5 and 6,4 and 4,6 are each two squares from 6,6.
  expect advice("wall 6,6 6,5\nwall 6,6 5,6", Point { x: 6, y: 6 }) == Point { x: 5, y: 5 }
}
