// Decides whether a counter can still avoid a crash.
part proofs/lookahead

import ./track { Counter, Point, Track, is_clear, is_legal, is_move }

// A counter as it is now, and after each of some later turns.
pub spec data Future { counters: List<Counter> }

// A way out is a series of legal moves that either finishes the race, or comes back to where it has
// been and so can be repeated forever. Standing still is the usual way to do that.
pub spec fn is_way_out(track: Track, way: [Counter]) -> Bool {
  last = way.last() else return false
  is_legal(track, way) and (track.is_finished(last) or way[..way.size - 1].has(last))
}

pub spec fn can_avoid_crash(track: Track, counter: Counter) -> Bool {
  opaque

  any future: Future {
    is_way_out(track, future.counters) and future.counters[0] == counter
  }
}

pub spec fn is_safe_move(track: Track, from: Counter, to: Counter) -> Bool {
  is_move(track, from, to) and can_avoid_crash(track, to)
}

// It remembers the dead ends that it has found, so use one for all the questions about a track.
pub type Lookahead { pub readonly track: Track, doomed: Set<Counter> }
  claim every counter in @doomed { not can_avoid_crash(@track, counter) }

pub fn Lookahead.new(track: Track) -> Lookahead { Lookahead { track, doomed: Set() } }

// A depth-first search for a way out. It tries the slowest move first, so it usually just brakes.
pub fn Lookahead.is_safe(edit self, counter: Counter) -> Bool {
  claim result == can_avoid_crash(@track, counter)
  claim @track == old @track

  var way: List<Counter> = [counter]
  while way.last() is some(last) {
    invariant is_legal(@track, way)
    invariant if way.is_empty() { @doomed.has(counter) } else { way[0] == counter }

    if @track.is_finished(last) or way[..way.size - 1].has(last) { return true }

    open = @track.moves(last).filter(next => not @doomed.has(next))
    if open.min_by(next => next.velocity.x.abs() + next.velocity.y.abs()) is some(slowest) {
      way.push(slowest)
    } else {
      proof only_dead_ends_follow(@track, last)
      @doomed.add(last)
      _ = way.pop()
    }
  }

  false
}

// Returns the legal moves after which a crash can still be avoided.
pub fn Lookahead.safe_moves(edit self, counter: Counter) -> List<Counter> {
  claim every next: Counter {
    result.has(next) == (is_move(@track, counter, next) and can_avoid_crash(@track, next))
  }

  claim @track == old @track

  var safe = List<Counter>()
  moves = @track.moves(counter)
  for tried, next in moves {
    invariant every other: Counter {
      safe.has(other) == (moves[..tried].has(other) and can_avoid_crash(@track, other))
    }

    if @is_safe(next) { safe.push(next) }
  }

  safe
}
