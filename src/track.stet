// A track, and the rules for moving a counter on it.
import ./checkpoint { Checkpoint, passed_after }
import ./geometry { Area, Segment, Spot, share_a_point, touches }

// The farthest that geometry's exact arithmetic reaches.
pub const max_squares = 1_000_000

pub type Squares = Int where -max_squares <= it <= max_squares
pub type SquaresPerTurn = Int where -2 * max_squares <= it <= 2 * max_squares

// A place where the grid's lines cross. x grows to the right, and y grows upward.
pub data Point { x: Squares, y: Squares }
pub data Velocity { x: SquaresPerTurn, y: SquaresPerTurn }

pub Point is Shown {
  fn text(self) -> Text { "{@x},{@y}" }
}

pub Velocity is Shown {
  fn text(self) -> Text { "{@x},{@y}" }
}

pub Velocity is FromText {
  misfit = "must be two whole numbers, such as 4,0"

  fn read(text: Str) -> Velocity? {
    (x, y) = try parse_pair(text)
    Velocity { x: try SquaresPerTurn.of(x), y: try SquaresPerTurn.of(y) }
  }
}

// Reads two whole numbers with a comma between them, as points and velocities are written.
pub fn parse_pair(text: Str) -> (Int, Int)? {
  (x, y) = text.cut(',')
  (try x.to_int(), try (try y).to_int())
}

// All that matters about a counter between turns. `passed` is how many checkpoints it has passed.
pub data Counter { at: Point, velocity: Velocity, passed: Size }

pub type Wall { pub readonly edges: List<Segment> }

pub data Track {
  // The paper runs from 0,0 to this point.
  top_right: Point,
  speed_limit: Int,
  start: Point,
  // The other places where a run may begin, as the file lists them.
  beside: List<Point> = [],
  walls: List<Wall>,
  checkpoints: List<Checkpoint>,
}

// Why a move isn't legal.
pub type Fault = too_sharp | too_fast | hits_wall | leaves_paper

// The rules of the game: whether one legal move turns the counter `from` into `to`.
pub spec fn is_move(track: Track, from: Counter, to: Counter) -> Bool {
  opaque

  to.at.x == from.at.x + to.velocity.x
    and to.at.y == from.at.y + to.velocity.y
    and may_move(track, from, to.at)
    and to.passed == passed_after(track.checkpoints, from.passed, path(from.at, to.at))
}

pub spec fn may_move(track: Track, from: Counter, to: Point) -> Bool {
  (across, up) = (to.x - from.at.x, to.y - from.at.y)
  -1 <= across - from.velocity.x <= 1
    and -1 <= up - from.velocity.y <= 1
    and -track.speed_limit <= across <= track.speed_limit
    and -track.speed_limit <= up <= track.speed_limit
    and 0 <= to.x <= track.top_right.x
    and 0 <= to.y <= track.top_right.y
    and stays_clear(track, path(from.at, to))
}

pub spec fn stays_clear(track: Track, move: Segment) -> Bool {
  every wall in track.walls {
    every edge in wall.edges { not share_a_point(move, edge) }
  }
}

// Whether a counter may stand still at this place.
pub spec fn is_clear(track: Track, place: Point) -> Bool {
  may_move(track, Counter.at_rest(place), place)
}

// This holds for any track that's read from a file.
pub spec fn has_clear_places(track: Track) -> Bool {
  is_clear(track, track.start) and every place in track.beside { is_clear(track, place) }
}

// Whether each counter in the list comes from the one before it by a legal move.
pub spec fn is_legal(track: Track, run: [Counter]) -> Bool {
  every turn in 1..run.size { is_move(track, run[turn - 1], run[turn]) }
}

// Returns the polygon that joins these corners in order, and the last of them to the first.
pub fn Wall.around(corners: [Spot]) -> Wall {
  claim result.edges.size == corners.size
  claim every i, edge in result.edges {
    edge.from == corners[i] and edge.to == corners[if i == corners.size - 1 { 0 } else { i + 1 }]
  }

  edges = List.filled_by(corners.size, i => Segment {
    from: corners[i],
    to: corners[(i + 1) % corners.size],
  })

  Wall { edges }
}

pub fn Point.spot(self) -> Spot { Spot { x: @x * 100, y: @y * 100 } }

// The straight line that a counter follows from one point to another.
pub fn path(from: Point, to: Point) -> Segment {
  claim result.from.x == 100 * from.x and result.from.y == 100 * from.y
  claim result.to.x == 100 * to.x and result.to.y == 100 * to.y

  Segment { from: from.spot(), to: to.spot() }
}

pub fn Velocity.between(from: Point, to: Point) -> Velocity {
  Velocity { x: to.x - from.x, y: to.y - from.y }
}

pub fn Velocity.speed(self) -> Int {
  // It's the lowest speed limit that allows this velocity.
  claim -result <= @x <= result and -result <= @y <= result
  claim result == @x or result == -@x or result == @y or result == -@y

  max(@x.abs(), @y.abs())
}

// Compares two moves' lengths, as a ruler would measure them. Using the squares keeps it exact.
pub fn Velocity.is_shorter_than(self, other: Velocity) -> Bool {
  @x * @x + @y * @y < other.x * other.x + other.y * other.y
}

// A counter that's lined up at this place, before its first move.
pub fn Counter.at_rest(place: Point) -> Counter {
  claim result.at == place and result.velocity.speed() == 0 and result.passed == 0

  Counter { at: place, velocity: Velocity { x: 0, y: 0 }, passed: 0 }
}

pub fn Track.starting_counter(self) -> Counter {
  claim result.at == @start and result.velocity.speed() == 0 and result.passed == 0

  Counter.at_rest(@start)
}

pub fn Track.may_begin_at(self, place: Point) -> Bool { place == @start or @beside.has(place) }

// The start, and then each other place where a run may begin, once.
pub fn Track.places(self) -> List<Point> {
  claim every place: Point { result.has(place) == @may_begin_at(place) }

  Set.of([@start] + @beside).keys()
}

// The same race, as it is for someone who lines up at this place.
pub fn Track.starting_at(self, place: Point) -> Track {
  claim result.starting_counter() == Counter.at_rest(place) and result.checkpoints == @checkpoints
  claim every from: Counter {
    every to: Counter { is_move(result, from, to) == is_move(self, from, to) }
  }

  Track { ..self, start: place }
}

pub fn Track.is_finished(self, counter: Counter) -> Bool {
  // There's no checkpoint left to go to.
  claim result == (@checkpoints.get(counter.passed) is none)

  counter.passed >= @checkpoints.size
}

pub fn Track.is_on_paper(self, x: Int, y: Int) -> Bool {
  0 <= x <= @top_right.x and 0 <= y <= @top_right.y
}

// The part of the plane that a counter can be in.
pub fn Track.paper(self) -> Area {
  Area { left: 0, right: @top_right.x * 100, bottom: 0, top: @top_right.y * 100 }
}

pub fn Track.touches_wall(self, move: Segment) -> Bool {
  claim result == not stays_clear(self, move)

  @walls.any(wall => wall.edges.any(edge => touches(move, edge)))
}

// Returns why the counter can't move to this point, or none if it can.
pub fn Track.fault(self, counter: Counter, to: Point) -> Fault? {
  claim (result is none) == may_move(self, counter, to)

  // The reason that's given is true, and a move that breaks no rule of motion is called a crash.
  spec across = to.x - counter.at.x
  spec up = to.y - counter.at.y
  spec is_smooth = -1 <= across - counter.velocity.x <= 1 and -1 <= up - counter.velocity.y <= 1
  spec is_slow = -@speed_limit <= across <= @speed_limit and -@speed_limit <= up <= @speed_limit
  claim (result == :too_sharp) == not is_smooth
  claim (result == :too_fast) == (is_smooth and not is_slow)
  claim (result == :hits_wall)
    == (is_smooth and is_slow and not stays_clear(self, path(counter.at, to)))

  velocity = Velocity.between(counter.at, to)
  change = max((velocity.x - counter.velocity.x).abs(), (velocity.y - counter.velocity.y).abs())
  if change > 1 { return :too_sharp }
  if velocity.speed() > @speed_limit { return :too_fast }
  if @touches_wall(path(counter.at, to)) { return :hits_wall }
  if not @is_on_paper(to.x, to.y) { return :leaves_paper }
  none
}

// Returns the counter as it is after moving to this point.
pub fn Track.moved(self, counter: Counter, to: Point) -> Counter {
  claim result.at == to and is_move(self, counter, result) == may_move(self, counter, to)

  passed = passed_after(@checkpoints, counter.passed, path(counter.at, to))
  Counter { at: to, velocity: Velocity.between(counter.at, to), passed }
}

pub fn Track.leads_to(self, from: Counter, to: Counter) -> Bool {
  claim result == is_move(self, from, to)

  Velocity.between(from.at, to.at) == to.velocity
    and @fault(from, to.at) is none
    and @moved(from, to.at) == to
}

// Returns what the counter can become in one legal move.
pub fn Track.moves(self, counter: Counter) -> List<Counter> {
  claim every next in result { is_move(self, counter, next) }
  claim every next: Counter {
    if is_move(self, counter, next) { result.has(next) }
  }

  // This is the search's inner loop, so it picks out the nearby edges once for all nine moves.
  (aim_x, aim_y) = (counter.at.x + counter.velocity.x, counter.at.y + counter.velocity.y)
  reach = Area {
    left: min(counter.at.x, aim_x - 1) * 100,
    right: max(counter.at.x, aim_x + 1) * 100,
    bottom: min(counter.at.y, aim_y - 1) * 100,
    top: max(counter.at.y, aim_y + 1) * 100,
  }

  nearby = @edges_near(reach)

  var moves = List<Counter>()
  for tried, (across, up) in changes {
    // Every legal move that makes one of the changes so far has been found.
    invariant every next: Counter {
      every i in 0..tried {
        if is_move(self, counter, next)
            and next.at.x == aim_x + changes[i].0
            and next.at.y == aim_y + changes[i].1 {
          moves.has(next)
        }
      }
    }

    if not @is_on_paper(aim_x + across, aim_y + up) { continue }
    to = Point { x: aim_x + across, y: aim_y + up }
    if Velocity.between(counter.at, to).speed() > @speed_limit { continue }
    if touches_none(path(counter.at, to), nearby) { moves.push(@moved(counter, to)) }
  }

  moves
}

// Returns every counter that a legal move could turn into this one, among a few that it couldn't.
pub fn Track.possible_origins(self, to: Counter) -> List<Counter> {
  claim every from: Counter {
    if is_move(self, from, to) { result.has(from) }
  }

  at = Point {
    x: Squares.of(to.at.x - to.velocity.x) else return [],
    y: Squares.of(to.at.y - to.velocity.y) else return [],
  }

  // The move may have counted any of the latest checkpoints that it crosses.
  var fewest = to.passed
  while @checkpoints.get(fewest - 1) is some(latest) and latest.is_crossed_by(path(at, to.at)) {
    fewest -= 1
  }

  prove every from: Counter {
    if is_move(self, from, to) { from.at == at and fewest <= from.passed <= to.passed }
  }

  var origins = List<Counter>()
  for tried, (across, up) in changes {
    invariant every from: Counter {
      every i in 0..tried {
        if is_move(self, from, to)
            and from.velocity.x == to.velocity.x - changes[i].0
            and from.velocity.y == to.velocity.y - changes[i].1 {
          origins.has(from)
        }
      }
    }

    velocity = Velocity {
      x: SquaresPerTurn.of(to.velocity.x - across) else continue,
      y: SquaresPerTurn.of(to.velocity.y - up) else continue,
    }

    for passed in fewest..to.passed + 1 {
      invariant every from: Counter {
        if from.at == at and from.velocity == velocity and fewest <= from.passed < passed {
          origins.has(from)
        }
      }

      origins.push(Counter { at, velocity, passed })
    }
  }

  origins
}

// Returns the only edges that a move inside this area could touch.
fn Track.edges_near(self, area: Area) -> List<Segment> {
  claim every move: Segment {
    if area.has(move.from) and area.has(move.to) {
      touches_none(move, result) == stays_clear(self, move)
    }
  }

  var nearby = List<Segment>()
  for done, wall in @walls {
    invariant every edge in nearby {
      any other in @walls { other.edges.has(edge) }
    }

    invariant every i in 0..done {
      every edge in @walls[i].edges {
        if area.overlaps(edge.bounds()) { nearby.has(edge) }
      }
    }

    nearby.append(wall.edges.filter(edge => area.overlaps(edge.bounds())))
  }

  nearby
}

fn touches_none(move: Segment, edges: [Segment]) -> Bool {
  edges.all(edge => not touches(move, edge))
}

// The nine ways to change a velocity. The gentlest come first, so that of several fastest runs, the
// search prefers one that doesn't swerve. Marking settles a tie in this order too.
pub const changes: [(i8, i8); 9] = [
  (0, 0),
  (1, 0),
  (0, 1),
  (-1, 0),
  (0, -1),
  (1, 1),
  (-1, 1),
  (-1, -1),
  (1, -1),
]
