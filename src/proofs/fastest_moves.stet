// Why working back through the layers finds the moves of every fastest run, and no others.
part of search

// Whether the counter is in this turn's layer, or an earlier one.
spec fn is_found_by(layers: [List<Counter>], counter: Counter, turn: Int) -> Bool {
  any earlier in 0..layers.size { earlier <= turn and layers[earlier].has(counter) }
}

// No run gets to a counter sooner than the layers do.
spec fn misses_nothing(track: Track, layers: [List<Counter>]) -> Bool {
  opaque

  every run: Run {
    if is_run(track, run.counters) {
      every turn in 0..run.counters.size {
        if turn < layers.size { is_found_by(layers, run.counters[turn], turn) }
      }
    }
  }
}

proof fn still_misses_nothing(
  track: Track,
  layers: [List<Counter>],
  next: List<Counter>,
  seen: Set<Counter>,
) {
  require misses_nothing(track, layers) and holds_runs(track, seen, layers.size + 1)
  require every counter in seen {
    is_found_by(layers, counter, layers.size - 1) or next.has(counter)
  }

  claim misses_nothing(track, layers + [next])
  claim every counter in seen { is_found_by(layers + [next], counter, layers.size) }
}

// Whether one of the fastest runs has this counter after this many turns.
spec fn is_on_par(track: Track, counter: Counter, turn: Int) -> Bool {
  opaque

  any run: Run {
    is_fastest_run(track, run.counters) and run.counters.get(turn) == counter
  }
}

// Whether one of the fastest runs makes this move after this many turns.
spec fn is_made_on_par(track: Track, from: Counter, to: Counter, turn: Int) -> Bool {
  opaque

  any run: Run {
    is_fastest_run(track, run.counters)
      and run.counters.get(turn) == from
      and run.counters.get(turn + 1) == to
  }
}

// A run that gets to a counter of this turn's layer on that turn.
spec fn lead_in(track: Track, layers: [List<Counter>], counter: Counter, turn: Int) -> [Counter] {
  require is_layered(track, layers) and 0 <= turn < layers.size and layers[turn].has(counter)
  claim result.size == turn + 1 and is_run(track, result) and result[turn] == counter
  decreases turn

  if turn == 0 { return [counter] }
  before = layers[turn - 1].first_where(from => is_move(track, from, counter)) else return []
  lead_in(track, layers, before, turn - 1) + [counter]
}

// A run that begins as `first` does, and goes on as `second` does after this turn.
spec fn spliced(track: Track, first: [Counter], second: [Counter], turn: Int) -> Run {
  opaque

  require is_run(track, first) and is_finishing_run(track, second) and 0 <= turn < second.size
  require is_move(track, first[first.size - 1], second[turn])
  claim is_finishing_run(track, result.counters)
  claim result.counters.size == first.size + second.size - turn
  claim result.counters[first.size - 1] == first[first.size - 1]
  claim result.counters[first.size] == second[turn]

  Run { counters: first + second[turn..] }
}

proof fn takes_par(solution: Solution, run: Run) {
  claim is_fastest_run(solution.track, run.counters)
    == (is_finishing_run(solution.track, run.counters) and run.counters.size == solution.run.size)
}

// A fastest run has each counter as early as any run can, or else there'd be a faster one.
proof fn is_never_late(solution: Solution, run: Run, turn: Int) {
  require is_fastest_run(solution.track, run.counters) and 0 <= turn < run.counters.size
  claim turn < solution.layers.size and solution.layers[turn].has(run.counters[turn])

  (track, layers, counter) = (solution.track, solution.layers, run.counters[turn])
  takes_par(solution, run)
  prove is_found_by(layers, counter, turn)
  prove every earlier in 0..turn {
    if layers[earlier].has(counter) { false }
  } by {
    first = lead_in(track, layers, counter, earlier)
    faster = if turn == run.counters.size - 1 {
      Run { counters: first }
    } else {
      spliced(track, first, run.counters, turn + 1)
    }

    prove is_finishing_run(track, faster.counters) and faster.counters.size < run.counters.size
  }
}

proof fn finishers_are_on_par(solution: Solution) {
  claim every counter: Counter {
    is_on_par(solution.track, counter, solution.par())
      == (solution.layers[solution.par()].has(counter) and solution.track.is_finished(counter))
  }

  (track, layers, par) = (solution.track, solution.layers, solution.par())
  prove every counter in layers[par] {
    if track.is_finished(counter) { is_on_par(track, counter, par) }
  } by {
    takes_par(solution, Run { counters: lead_in(track, layers, counter, par) })
  }

  prove every run: Run {
    if is_fastest_run(track, run.counters) {
      run.counters.size == par + 1
        and layers[par].has(run.counters[par])
        and track.is_finished(run.counters[par])
    }
  } by {
    is_never_late(solution, run, par)
  }
}

proof fn moves_are_on_par(solution: Solution, turn: Int) {
  require 0 <= turn < solution.par()
  claim every move: (Counter, Counter) {
    is_made_on_par(solution.track, move.0, move.1, turn)
      == (solution.layers[turn].has(move.0)
        and is_move(solution.track, move.0, move.1)
        and is_on_par(solution.track, move.1, turn + 1))
  } by {
    move_is_on_par(solution, move.0, move.1, turn)
  }

  claim every from: Counter {
    is_on_par(solution.track, from, turn)
      == any to: Counter { is_made_on_par(solution.track, from, to, turn) }
  } by {
    goes_on(solution, from, turn)
  }
}

proof fn move_is_on_par(solution: Solution, from: Counter, to: Counter, turn: Int) {
  require 0 <= turn < solution.par()
  claim is_made_on_par(solution.track, from, to, turn)
    == (solution.layers[turn].has(from)
      and is_move(solution.track, from, to)
      and is_on_par(solution.track, to, turn + 1))

  (track, layers) = (solution.track, solution.layers)
  prove every run: Run {
    if is_fastest_run(track, run.counters)
        and run.counters.get(turn) == from
        and run.counters.get(turn + 1) == to {
      layers[turn].has(from) and is_move(track, from, to) and is_on_par(track, to, turn + 1)
    }
  } by {
    is_never_late(solution, run, turn)
  }

  if not (layers[turn].has(from) and is_move(track, from, to)) { return }
  prove every run: Run {
    if is_fastest_run(track, run.counters) and run.counters.get(turn + 1) == to {
      is_made_on_par(track, from, to, turn)
    }
  } by {
    takes_par(solution, run)
    takes_par(solution, spliced(track, lead_in(track, layers, from, turn), run.counters, turn + 1))
  }
}

proof fn goes_on(solution: Solution, from: Counter, turn: Int) {
  require 0 <= turn < solution.par()
  claim is_on_par(solution.track, from, turn)
    == any to: Counter { is_made_on_par(solution.track, from, to, turn) }
}

proof fn made_on_some_turn(solution: Solution) {
  claim every move: (Counter, Counter) {
    is_fastest_move(solution.track, move.0, move.1)
      == any turn in 0..solution.par() { is_made_on_par(solution.track, move.0, move.1, turn) }
  }

  prove every run: Run {
    if is_fastest_run(solution.track, run.counters) {
      run.counters.size == solution.run.size and every turn in 1..run.counters.size {
        is_made_on_par(solution.track, run.counters[turn - 1], run.counters[turn], turn - 1)
      }
    }
  }
}
