// What the tests of several modules share. Those of whole commands are in commands/.
import ./geometry { Hundredths, Segment, Spot }
import ./notation { Mistake }
import ./track { Counter, Point, Squares, SquaresPerTurn, Velocity }

pub fn segment(x1: Hundredths, y1: Hundredths, x2: Hundredths, y2: Hundredths) -> Segment {
  Segment { from: Spot { x: x1, y: y1 }, to: Spot { x: x2, y: y2 } }
}

pub fn point(x: Squares, y: Squares) -> Point { Point { x, y } }

// Points along the bottom of the paper.
pub fn along(xs: [Squares]) -> List<Point> { xs.map(x => point(x, 0)) }

pub fn counter(
  x: Squares,
  y: Squares,
  across: SquaresPerTurn,
  up: SquaresPerTurn,
  passed: Size = 0,
) -> Counter {
  Counter { at: point(x, y), velocity: Velocity { x: across, y: up }, passed }
}

// The line and the message of the mistake that's found in a file. The line is 0 if it has none.
pub fn complaint<T: Owned>(parse: pure fn(Str) -> T fails Mistake, file: Str) -> Text {
  _ = parse(file) catch mistake { return "{mistake.line else 0}: {mistake.message}" }
  "no mistake"
}
