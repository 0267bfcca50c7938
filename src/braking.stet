// Finds where braking has to begin.
import ./lookahead { Lookahead, can_avoid_crash, is_safe_move }
import ./search { Solution, is_fastest_move, is_reachable, reachable }
import ./track { Counter, Track, Velocity, is_move }

// A counter that's still racing has to brake if a move that's shorter than its last one can avoid a
// crash, and nothing else can.
pub spec fn has_to_brake(track: Track, counter: Counter) -> Bool {
  opaque

  last = squared_length(counter.velocity)
  not track.is_finished(counter)
    and (any next: Counter {
      is_move(track, counter, next) and can_avoid_crash(track, next)
    })
    and every next: Counter {
      if is_move(track, counter, next) and squared_length(next.velocity) >= last {
        not can_avoid_crash(track, next)
      }
    }
}

// By Pythagoras. Of two moves, the shorter has the smaller square.
spec fn squared_length(move: Velocity) -> Int { move.x * move.x + move.y * move.y }

// Neither part of the move shrinks.
spec fn keeps_up(last: Velocity, next: Velocity) -> Bool {
  next.x.abs() >= last.x.abs() and next.y.abs() >= last.y.abs()
}

// One part of the move shrinks, and the other doesn't grow.
spec fn eases_off(last: Velocity, next: Velocity) -> Bool {
  keeps_up(next, last) and not keeps_up(last, next)
}

fn must_brake(edit lookahead: Lookahead, counter: Counter) -> Bool {
  claim result == has_to_brake(lookahead.track, counter)
  claim lookahead.track == old lookahead.track

  // These two don't rest on how a length is measured. Nobody is told to brake who could carry on.
  spec track = (old lookahead).track
  claim every next: Counter {
    if is_safe_move(track, counter, next) and keeps_up(counter.velocity, next.velocity) {
      not result
    }
  }

  // And a counter that can only be saved by easing off is told so.
  claim if not track.is_finished(counter)
      and (any next: Counter { is_safe_move(track, counter, next) })
      and every next: Counter {
        if is_safe_move(track, counter, next) { eases_off(counter.velocity, next.velocity) }
      } {
    result
  }

  prove every next: Velocity {
    if eases_off(counter.velocity, next) { squared_length(next) < squared_length(counter.velocity) }
  }

  if lookahead.track.is_finished(counter) { return false }
  safe = lookahead.safe_moves(counter)
  not safe.is_empty() and safe.all(next => next.velocity.is_shorter_than(counter.velocity))
}

// Whether a move ends where braking has to begin: it's needed after the move, and wasn't before.
fn begins_after(edit lookahead: Lookahead, from: Counter, to: Counter) -> Bool {
  claim result == (has_to_brake(lookahead.track, to) and not has_to_brake(lookahead.track, from))
  claim lookahead.track == old lookahead.track

  must_brake(edit lookahead, to) and not must_brake(edit lookahead, from)
}

// Returns the turns of a run after which braking has to begin.
pub fn turns_on(track: Track, run: [Counter]) -> Set<Int> {
  claim every turn in 1..run.size {
    result.has(turn) == (has_to_brake(track, run[turn]) and not has_to_brake(track, run[turn - 1]))
  }

  var lookahead = Lookahead.new(track), turns = Set<Int>()
  for turn in 1..run.size {
    invariant every other in 1..run.size {
      turns.has(other)
        == (other < turn
          and has_to_brake(track, run[other])
          and not has_to_brake(track, run[other - 1]))
    }

    if begins_after(edit lookahead, run[turn - 1], run[turn]) { turns.add(turn) }
  }

  turns
}

// Whether one of the fastest runs has to brake at this counter, and didn't a turn before.
pub spec fn begins_on_fastest_run(track: Track, counter: Counter) -> Bool {
  has_to_brake(track, counter) and any before: Counter {
    is_fastest_move(track, before, counter) and not has_to_brake(track, before)
  }
}

// Returns the counters at which braking has to begin, on any of the fastest runs.
pub fn on_fastest_runs(solution: Solution) -> List<Counter> {
  claim every counter: Counter {
    result.has(counter) == begins_on_fastest_run(solution.track, counter)
  }

  var lookahead = Lookahead.new(solution.track), found = List<Counter>()
  moves = solution.fastest_moves()
  for done, (from, to) in moves {
    invariant every counter: Counter {
      found.has(counter) == any move in moves[..done] {
        move.1 == counter
          and has_to_brake(solution.track, counter)
          and not has_to_brake(solution.track, move.0)
      }
    }

    if begins_after(edit lookahead, from, to) { found.push(to) }
  }

  found
}

// Returns the counters that have this velocity and have to brake, on any legal run.
pub fn at_velocity(track: Track, velocity: Velocity) -> List<Counter> {
  claim every counter: Counter {
    result.has(counter)
      == (counter.velocity == velocity
        and is_reachable(track, counter)
        and has_to_brake(track, counter))
  }

  var lookahead = Lookahead.new(track), found = List<Counter>()
  for counter in reachable(track) {
    if counter.velocity == velocity and must_brake(edit lookahead, counter) { found.push(counter) }
  }

  found
}
