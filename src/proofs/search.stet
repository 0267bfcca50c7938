// What the search knows as it goes, and why it misses no run.
part of search

// Each counter in `layer` is one move on from some counter in `before`.
spec fn follows(track: Track, before: [Counter], layer: [Counter]) -> Bool {
  every to in layer {
    any from in before { is_move(track, from, to) }
  }
}

spec fn is_layered(track: Track, layers: [List<Counter>]) -> Bool {
  layers.size > 0
    and layers[0] == [track.starting_counter()]
    and every turn in 1..layers.size { follows(track, layers[turn - 1], layers[turn]) }
}

spec fn has_moves_of(track: Track, set: Set<Counter>, from: Counter) -> Bool {
  every to: Counter {
    if is_move(track, from, to) { set.has(to) }
  }
}

spec fn leads_into(track: Track, before: Set<Counter>, after: Set<Counter>) -> Bool {
  every from in before { after.has(from) and has_moves_of(track, after, from) }
}

// The set has each of the first `count` counters of every run.
spec fn holds_runs(track: Track, set: Set<Counter>, count: Int) -> Bool {
  every run: Run {
    if is_run(track, run.counters) {
      every turn in 0..run.counters.size {
        if turn < count { set.has(run.counters[turn]) }
      }
    }
  }
}

proof fn holds_longer_runs(track: Track, before: Set<Counter>, after: Set<Counter>, count: Int) {
  require count > 0, holds_runs(track, before, count), leads_into(track, before, after)
  claim holds_runs(track, after, count + 1)
}

// No run gets out of a set that has the start and leads only into itself.
proof fn cannot_finish(track: Track, set: Set<Counter>, run: [Counter]) {
  require set.has(track.starting_counter()), leads_into(track, set, set)
  require every counter in set { not track.is_finished(counter) }
  claim not is_finishing_run(track, run)

  if is_run(track, run) {
    prove every turn in 0..run.size { set.has(run[turn]) }
  }
}

// The turn on which each checkpoint was passed, for those that have been by `turn`.
spec fn crossing_turns(track: Track, run: [Counter], turn: Int) -> [Int] {
  require is_run(track, run) and 0 <= turn < run.size
  claim result.size == run[turn].passed and result.size <= track.checkpoints.size
  claim every index, earlier in result {
    earlier <= turn and crosses_on(track, run, earlier, index)
  }

  claim every index in 1..result.size { result[index - 1] <= result[index] }
  decreases turn

  if turn == 0 { return [] }
  counts_only_crossings(track, run[turn - 1], run[turn])
  crossing_turns(track, run, turn - 1)
    + range_list(run[turn - 1].passed, run[turn].passed).map(_ => turn)
}

proof fn counts_only_crossings(track: Track, from: Counter, to: Counter) {
  require is_move(track, from, to)
  claim from.passed <= to.passed
  claim every index in from.passed..to.passed {
    index < track.checkpoints.size and crosses(path(from.at, to.at), track.checkpoints[index])
  }
}

proof fn start_is_reachable(track: Track) {
  claim is_reachable(track, track.starting_counter())

  reached_by(track, Run { counters: [track.starting_counter()] }, track.starting_counter())
}

proof fn reached_by(track: Track, run: Run, counter: Counter) {
  require is_run_to(track, run.counters, counter)
  claim is_reachable(track, counter)
}

proof fn moves_are_reachable(track: Track, from: Counter) {
  require is_reachable(track, from) and not track.is_finished(from)
  claim every to: Counter {
    if is_move(track, from, to) { is_reachable(track, to) }
  }

  prove every to: Counter {
    every run: Run {
      if is_move(track, from, to) and is_run_to(track, run.counters, from) {
        is_reachable(track, to)
      }
    }
  } by {
    reached_by(track, Run { counters: run.counters + [to] }, to)
  }
}

proof fn holds_all_reachable(track: Track, set: Set<Counter>) {
  require set.has(track.starting_counter())
  require every from in set { track.is_finished(from) or has_moves_of(track, set, from) }
  claim every counter: Counter {
    if is_reachable(track, counter) { set.has(counter) }
  }
}

proof fn checkpoints_are_on_paper(track: Track, run: [Counter]) {
  require is_finishing_run(track, run) and track.is_on_paper(track.start.x, track.start.y)
  claim every checkpoint in track.checkpoints { checkpoint.line.bounds().overlaps(track.paper()) }

  prove every turn in 0..run.size { track.is_on_paper(run[turn].at.x, run[turn].at.y) }

  turns = crossing_turns(track, run, run.size - 1)
  prove every index, checkpoint in track.checkpoints {
    checkpoint.line.bounds().overlaps(track.paper())
  } by {
    turn = turns[index]
    prove touches(path(run[turn - 1].at, run[turn].at), checkpoint.line)
  }
}
