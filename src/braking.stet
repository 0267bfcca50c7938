// Finds where braking has to begin.
import ./lookahead { Lookahead, can_avoid_crash }
import ./track { Counter, Track, is_move }

// A counter that's still racing has to brake if slowing down can avoid a crash, and nothing else
// can.
pub spec fn has_to_brake(track: Track, counter: Counter) -> Bool {
  opaque

  speed = counter.velocity.speed()
  not track.is_finished(counter)
    and (any next: Counter {
      is_move(track, counter, next) and can_avoid_crash(track, next)
    })
    and every next: Counter {
      if is_move(track, counter, next) and next.velocity.speed() >= speed {
        not can_avoid_crash(track, next)
      }
    }
}

fn must_brake(edit lookahead: Lookahead, counter: Counter) -> Bool {
  claim result == has_to_brake(lookahead.track, counter)
  claim lookahead.track == old lookahead.track

  if lookahead.track.is_finished(counter) { return false }
  safe = lookahead.safe_moves(counter)
  not safe.is_empty() and safe.all(next => next.velocity.speed() < counter.velocity.speed())
}

// Whether a move ends where braking has to begin: it's needed after the move, and wasn't before.
pub fn begins_after(edit lookahead: Lookahead, from: Counter, to: Counter) -> Bool {
  claim result == (has_to_brake(lookahead.track, to) and not has_to_brake(lookahead.track, from))
  claim lookahead.track == old lookahead.track

  must_brake(edit lookahead, to) and not must_brake(edit lookahead, from)
}
