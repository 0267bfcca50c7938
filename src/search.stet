// A breadth-first search for the fastest run.
part proofs/search, proofs/fastest_moves

import ./checkpoint { crosses }
import ./geometry { touches }
import ./track { Counter, Point, Track, is_legal, is_move, path }

// A run lists the counter at the start and after each turn.
pub spec fn is_run(track: Track, run: [Counter]) -> Bool {
  run.size > 0 and run[0] == track.starting_counter() and is_legal(track, run)
}

pub spec fn is_finishing_run(track: Track, run: [Counter]) -> Bool {
  is_run(track, run) and track.is_finished(run[run.size - 1])
}

// A run of any length, for saying that one exists.
pub spec data Run { counters: List<Counter> }

pub spec fn is_fastest_run(track: Track, run: [Counter]) -> Bool {
  opaque

  is_finishing_run(track, run) and every other: Run {
    if is_finishing_run(track, other.counters) { run.size <= other.counters.size }
  }
}

// Whether one of the fastest runs makes this move.
pub spec fn is_fastest_move(track: Track, from: Counter, to: Counter) -> Bool {
  opaque

  any run: Run {
    is_fastest_run(track, run.counters) and any turn in 1..run.counters.size {
      run.counters[turn - 1] == from and run.counters[turn] == to
    }
  }
}

// Whether the run ends with this counter, and hadn't finished before that.
pub spec fn is_run_to(track: Track, run: [Counter], counter: Counter) -> Bool {
  is_run(track, run)
    and run[run.size - 1] == counter
    and every turn in 0..run.size - 1 { not track.is_finished(run[turn]) }
}

pub spec fn is_reachable(track: Track, counter: Counter) -> Bool {
  opaque

  any run: Run { is_run_to(track, run.counters, counter) }
}

// Whether the move that ends on this turn crosses the checkpoint with this index, the right way.
pub spec fn crosses_on(track: Track, run: [Counter], turn: Int, index: Int) -> Bool {
  1 <= turn < run.size
    and 0 <= index < track.checkpoints.size
    and crosses(path(run[turn - 1].at, run[turn].at), track.checkpoints[index])
}

// A turn for each checkpoint.
pub spec data Schedule { turns: List<Int> }

pub spec fn keeps_to(track: Track, run: [Counter], schedule: Schedule) -> Bool {
  turns = schedule.turns
  turns.size == track.checkpoints.size
    and (every index, turn in turns { crosses_on(track, run, turn, index) })
    and every index in 1..turns.size { turns[index - 1] <= turns[index] }
}

// Nobody finishes without crossing every checkpoint, in order. This doesn't mention `passed`, so it
// would notice a slip in how that count starts, grows or ends the race.
pub proof fn no_checkpoint_is_skipped(track: Track, run: [Counter]) {
  require is_finishing_run(track, run)
  claim any schedule: Schedule { keeps_to(track, run, schedule) }

  prove keeps_to(track, run, Schedule { turns: crossing_turns(track, run, run.size - 1) })
}

pub spec fn are_reachable(track: Track, counters: Set<Counter>) -> Bool {
  every counter in counters { is_reachable(track, counter) }
}

pub type Solution {
  pub readonly track: Track,
  // One of the fastest runs.
  pub readonly run: List<Counter>,
  layers: List<List<Counter>>,
}
  claim is_fastest_run(@track, @run)
  claim @layers.size == @run.size
    and is_layered(@track, @layers)
    and misses_nothing(@track, @layers)

pub fn Solution.par(self) -> Int { @run.size - 1 }

// Returns none if the track can't be finished, or not in `most_turns`.
pub fn solve(track: Track, most_turns: Int? = none) -> Solution? {
  // The run is legal, finishes, and takes exactly par.
  claim if result is some(solution) {
    solution.track == track
      and is_finishing_run(track, solution.run)
      and solution.par() == solution.run.size - 1
  }

  // No legal run beats par, and there's a par if any run finishes in time.
  claim every run: Run {
    if is_finishing_run(track, run.counters) {
      if result is some(solution) {
        solution.par() <= run.counters.size - 1
      } else {
        most_turns is some(most) and most < run.counters.size - 1
      }
    }
  }

  // This slip is easy to make, and the search would have to try every possibility to find it.
  if has_checkpoint_off_paper(track) { return none }
  start = track.starting_counter()

  // Layer t has the counters that can be reached in t turns and no fewer.
  var layers: List<List<Counter>> = [[start]], seen = Set.of([start])
  spec var earlier = Set<Counter>()
  proof start_is_reachable(track)
  loop {
    // The layers have only what a run can reach, and have it as soon as any run does.
    invariant is_layered(track, layers) and misses_nothing(track, layers)
    invariant are_reachable(track, seen)
      and every counter in layers[layers.size - 1] { seen.has(counter) }
    invariant every counter in earlier { not track.is_finished(counter) }
    invariant every counter in seen { earlier.has(counter) or layers[layers.size - 1].has(counter) }
    invariant leads_into(track, earlier, seen)
    invariant holds_runs(track, earlier, layers.size - 1) and holds_runs(track, seen, layers.size)

    frontier = layers[layers.size - 1]
    if frontier.first_where(counter => track.is_finished(counter)) is some(finisher) {
      run = run_to(track, layers, finisher)
      prove is_fastest_run(track, run)
      return Solution { track, run, layers }
    }

    if frontier.is_empty() {
      prove every run: Run { not is_finishing_run(track, run.counters) } by {
        cannot_finish(track, seen, run.counters)
      }

      return none
    }

    if most_turns is some(most) and layers.size > most { return none }
    spec earlier = seen
    next = expand(track, frontier, edit seen)
    proof holds_longer_runs(track, earlier, seen, layers.size)
    proof still_misses_nothing(track, layers, next, seen)
    layers.push(next)
  }
}

pub fn has_checkpoint_off_paper(track: Track) -> Bool {
  claim every run: Run {
    if result and is_finishing_run(track, run.counters) { false }
  } by {
    checkpoints_are_on_paper(track, run.counters)
  }

  track.is_on_paper(track.start.x, track.start.y)
    and track.checkpoints.any(checkpoint => not checkpoint.line.bounds().overlaps(track.paper()))
}

// Whether a fastest run takes this many turns, or if it's none, whether no run finishes.
pub spec fn is_par(track: Track, par: Int?) -> Bool {
  turns = par else return every run: Run { not is_finishing_run(track, run.counters) }
  any run: Run {
    is_fastest_run(track, run.counters) and run.counters.size - 1 == turns
  }
}

// Returns none if the track can't be finished, or not in `most_turns`.
pub fn par_of(track: Track, most_turns: Int? = none) -> Int? {
  claim if result is not none or most_turns is none { is_par(track, result) }
  claim every run: Run {
    if result is none and is_finishing_run(track, run.counters) {
      most_turns is some(most) and most < run.counters.size - 1
    }
  }

  solution = try solve(track, most_turns)
  solution.par()
}

// Returns each move that's part of any fastest run, as the counter before it and after it.
pub fn Solution.fastest_moves(self) -> List<(Counter, Counter)> {
  claim every move: (Counter, Counter) {
    result.has(move) == is_fastest_move(@track, move.0, move.1)
  }

  var moves = List<(Counter, Counter)>()
  var on_par = Set.of(@layers[@par()].filter(counter => @track.is_finished(counter)))
  proof finishers_are_on_par(self)
  for turn in reverse 0..@par() {
    invariant every counter: Counter { on_par.has(counter) == is_on_par(@track, counter, turn) }
    invariant every move: (Counter, Counter) {
      moves.has(move) == any later in turn..@par() { is_made_on_par(@track, move.0, move.1, later) }
    }

    leading = moves_into(@track, @layers[turn], on_par)
    proof moves_are_on_par(self, turn)
    on_par = Set.of(leading.map(move => move.0))
    moves.append(leading)
  }

  proof made_on_some_turn(self)
  moves
}

// Returns each legal move from a counter in `layer` to one in `targets`.
fn moves_into(track: Track, layer: [Counter], targets: Set<Counter>) -> List<(Counter, Counter)> {
  claim every move: (Counter, Counter) {
    result.has(move)
      == (layer.has(move.0) and is_move(track, move.0, move.1) and targets.has(move.1))
  }

  // Most of a layer is nowhere near a fastest run, and this saves working out its moves.
  origins = Set.of(targets.map(to => (to.at.x - to.velocity.x, to.at.y - to.velocity.y)))
  var moves = List<(Counter, Counter)>()
  for done, from in layer {
    invariant every move: (Counter, Counter) {
      moves.has(move)
        == (layer[..done].has(move.0) and is_move(track, move.0, move.1) and targets.has(move.1))
    }

    if not origins.has((from.at.x, from.at.y)) { continue }
    moves.append(track.moves(from).filter(to => targets.has(to)).map(to => (from, to)))
  }

  moves
}

// Returns every counter that some legal run has, however slow the run is.
pub fn reachable(track: Track) -> Set<Counter> {
  claim every counter: Counter { result.has(counter) == is_reachable(track, counter) }

  var frontier: List<Counter> = [track.starting_counter()]
  var seen = Set.of(frontier)
  proof start_is_reachable(track)
  while not frontier.is_empty() {
    invariant seen.has(track.starting_counter())
    invariant every counter in frontier { seen.has(counter) }
    invariant are_reachable(track, seen)
    invariant every counter in seen {
      frontier.has(counter) or track.is_finished(counter) or has_moves_of(track, seen, counter)
    }

    frontier.retain(counter => not track.is_finished(counter))
    frontier = expand(track, frontier, edit seen)
  }

  proof holds_all_reachable(track, seen)
  seen
}

// Returns the new counters that are one move on from the frontier, and adds them to `seen`.
fn expand(track: Track, frontier: [Counter], edit seen: Set<Counter>) -> List<Counter> {
  proved require every from in frontier { seen.has(from) and not track.is_finished(from) }
  proved require are_reachable(track, seen)
  claim follows(track, frontier, result)
    and (every counter: Counter {
      seen.has(counter) == ((old seen).has(counter) or result.has(counter))
    })
    and every from in frontier { has_moves_of(track, seen, from) }

  claim are_reachable(track, seen)

  var found = List<Counter>()
  for done, from in frontier {
    proof moves_are_reachable(track, from)
    moves = track.moves(from)
    for next in moves {
      invariant follows(track, frontier, found)
      invariant every counter: Counter {
        seen.has(counter) == ((old seen).has(counter) or found.has(counter))
      }

      invariant every i in 0..done { has_moves_of(track, seen, frontier[i]) }

      if seen.add(next) { found.push(next) }
    }
  }

  found
}

// Traces a counter in the last layer back to the start.
fn run_to(track: Track, layers: [List<Counter>], last: Counter) -> List<Counter> {
  proved require is_layered(track, layers) and layers[layers.size - 1].has(last)
  claim result.size == layers.size and is_run(track, result) and result[result.size - 1] == last
  claim never panics

  var run = List.filled(layers.size, last)
  for turn in reverse 0..layers.size - 1 {
    invariant run.size == layers.size and run[run.size - 1] == last and layers[turn].has(run[turn])
    invariant every later in turn + 1..run.size { is_move(track, run[later - 1], run[later]) }

    next = run[turn + 1]
    run[turn] = layers[turn].first_where(counter => track.leads_to(counter, next))
      else panic("each counter was found from one in the layer before")
  }

  run
}
