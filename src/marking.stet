// Marks a student's run: how it ended, and where it went wrong.
import ./lookahead { Lookahead, can_avoid_crash, is_safe_move, only_dead_ends_follow, rest_is_safe }
import ./runs_file { StudentRun }
import ./search { is_run_to }
import ./track { Counter, Fault, Point, Track, changes, has_clear_places, is_legal }

// A student's run as far as it's legal, and why it stops there.
pub data Replay {
  // The counter where it began and after each move, up to the finish or the first illegal move.
  run: List<Counter>,
  ending: Ending,
}

// Where the run began.
pub fn Replay.place(self) -> Point { @run[0].at }

// The run is legal and stops at the finish, if it gets there, and the ending says whether it did.
pub spec fn Replay.is_on(self, track: Track) -> Bool {
  last = @run.last() else return false
  is_run_to(track, @run, last) and track.is_finished(last) == (@ending is :finished)
}

// It's such a run from the start, or from a place beside it.
pub spec fn Replay.is_from_a_place(self, track: Track) -> Bool {
  @run.size > 0 and track.may_begin_at(@place()) and @is_on(track.starting_at(@place()))
}

pub type Ending = finished | unfinished | illegal(Fault, to: Point)

// The first move after which a crash could no longer be avoided, which may be the crash itself.
// Moves are numbered from 1. `instead` is the nearest point that would have been safe.
pub data Blunder { move: Size, instead: Point }

pub fn first_blunder(edit lookahead: Lookahead, replay: Replay) -> Blunder? {
  proved require has_clear_places(lookahead.track) and replay.is_from_a_place(lookahead.track)
  claim never panics
  claim lookahead.track == old lookahead.track
  claim is_first_blunder(lookahead.track, replay, result)

  proof rest_is_safe(lookahead.track, replay.place())
  run = replay.run
  for move in 1..run.size {
    if not lookahead.is_safe(run[move]) {
      instead = nearest_safe_point(edit lookahead, run[move - 1], run[move].at)
      return Blunder { move, instead }
    }
  }

  :illegal(:hits_wall | :leaves_paper, to) = replay.ending else return none
  Blunder { move: run.size, instead: nearest_safe_point(edit lookahead, run[run.size - 1], to) }
}

// The run begins at rest at the place, is legal, has the student's own moves, and stops only for
// the reason that's given.
spec fn is_replay(track: Track, place: Point, moves: [Point], replay: Replay) -> Bool {
  Replay { run, ending } = replay
  last = run.last() else return false
  run[0] == Counter.at_rest(place)
    and is_legal(track, run)
    and run.size - 1 <= moves.size
    and (every turn in 1..run.size {
      run[turn].at == moves[turn - 1] and not track.is_finished(run[turn - 1])
    })
    and track.is_finished(last) == (ending is :finished)
    and match ending {
      :finished => true
      :unfinished => run.size - 1 == moves.size
      :illegal(fault, to) => moves.get(run.size - 1) == to and track.fault(last, to) == fault
    }
}

// A crash could be avoided after each earlier move, but not after this one, and `instead` is right.
pub spec fn is_first_blunder(track: Track, replay: Replay, found: Blunder?) -> Bool {
  run = replay.run
  crashed = replay.ending is :illegal(:hits_wall | :leaves_paper, _)
  Blunder { move, instead } = found
    else return not crashed and every turn in 1..run.size { can_avoid_crash(track, run[turn]) }

  1 <= move <= run.size
    and (every turn in 1..move { can_avoid_crash(track, run[turn]) })
    and if move < run.size {
      not can_avoid_crash(track, run[move])
        and is_nearest_safe_point(track, run[move - 1], run[move].at, instead)
    } else {
      crashed
        and replay.ending is :illegal(_, to)
        and is_nearest_safe_point(track, run[move - 1], to, instead)
    }
}

// Going to `point` is safe, and every other safe move is farther from `chosen`, or loses the tie.
spec fn is_nearest_safe_point(track: Track, from: Counter, chosen: Point, point: Point) -> Bool {
  opaque

  any best: Counter {
    best.at == point and is_safe_move(track, from, best) and every other: Counter {
      if is_safe_move(track, from, other) and other.at != point {
        is_nearer(from, chosen, best, other)
      }
    }
  }
}

// Of two moves from one counter, `best` ends nearer to `chosen`, or as near and wins the tie.
pub spec fn is_nearer(from: Counter, chosen: Point, best: Counter, other: Counter) -> Bool {
  distance(best.at, chosen) < distance(other.at, chosen)
    or (distance(best.at, chosen) == distance(other.at, chosen)
      and place_in_tie(from, best) < place_in_tie(from, other))
}

// The squares across, plus the squares up or down.
spec fn distance(a: Point, b: Point) -> Int {
  max(a.x, b.x) - min(a.x, b.x) + max(a.y, b.y) - min(a.y, b.y)
}

// Keeping the velocity wins, then a change in one part of it, and then a change in both.
pub spec fn place_in_tie(from: Counter, to: Counter) -> Int {
  match (to.velocity.x - from.velocity.x, to.velocity.y - from.velocity.y) {
    (0, 0) => 1
    (1, 0) => 2
    (0, 1) => 3
    (-1, 0) => 4
    (0, -1) => 5
    (1, 1) => 6
    (-1, 1) => 7
    (-1, -1) => 8
    else => 9
  }
}

// There's a replay just if the run begins at the start or at a place beside it, and it's of that
// run.
pub spec fn is_replay_of(track: Track, student: StudentRun, found: Replay?) -> Bool {
  (found is not none)
      == (student.points.first() is some(first)
        and (first == track.start or track.beside.has(first)))
    and if found is some(replay) {
      replay.is_from_a_place(track)
        and is_replay(track, student.points[0], student.points[1..], replay)
    }
}

pub fn replay_student(track: Track, student: StudentRun) -> Replay? {
  claim is_replay_of(track, student, result)

  place = try student.points.first()
  if not track.may_begin_at(place) { return none }
  replay(track, place, student.points[1..])
}

pub fn replay(track: Track, place: Point, moves: [Point]) -> Replay {
  claim is_replay(track, place, moves, result)

  var run: List<Counter> = [Counter.at_rest(place)]
  loop {
    counter = run[run.size - 1]
    if track.is_finished(counter) { return Replay { run, ending: :finished } }
    to = moves.get(run.size - 1) else return Replay { run, ending: :unfinished }
    if track.fault(counter, to) is some(fault) {
      return Replay { run, ending: :illegal(fault, to) }
    }

    run.push(track.moved(counter, to))
  }
}

// Of the points that a safe counter can safely go to, returns the nearest to the student's choice.
fn nearest_safe_point(edit lookahead: Lookahead, from: Counter, chosen: Point) -> Point {
  proved require can_avoid_crash(lookahead.track, from) and not lookahead.track.is_finished(from)
  claim never panics
  claim lookahead.track == old lookahead.track
  claim is_nearest_safe_point(lookahead.track, from, chosen, result)

  safe = lookahead.safe_moves(from)
  prove if safe.is_empty() { false } by { only_dead_ends_follow(lookahead.track, from) }
  best =
    nearest(from, safe, chosen) else panic("a counter that's safe and still racing has a safe move")

  best.at
}

// Of some legal moves, returns the one that ends nearest to the student's choice.
pub fn nearest(from: Counter, moves: [Counter], chosen: Point) -> Counter? {
  moves.min_by(next => {
    squares = (next.at.x - chosen.x).abs() + (next.at.y - chosen.y).abs()
    (squares, change_index(from, next))
  })
}

// Of some legal moves, returns the first in the order for ties.
pub fn gentlest(from: Counter, moves: [Counter]) -> Counter? {
  moves.min_by(next => change_index(from, next))
}

// Where the change of velocity that a legal move makes is in `changes`.
fn change_index(from: Counter, to: Counter) -> Int {
  claim result + 1 == place_in_tie(from, to)

  change = (to.velocity.x - from.velocity.x, to.velocity.y - from.velocity.y)
  changes.find_where(((across, up)) => (Int(across), Int(up)) == change)
    else panic("a legal move makes one of the nine changes")
}
