// Why working back through a survey gives the fewest turns, even if the survey was cut short.
part of chart

spec fn is_at_most(turns: Map<Counter, Size>, counter: Counter, most: Int) -> Bool {
  turns.get(counter) is some(count) and count <= most
}

// Each entry is right, and the moves that lose nothing lead to other entries.
spec fn is_exact(track: Track, left: Map<Counter, Size>) -> Bool {
  every from, turns in left {
    needs(track, from, turns) and every to: Counter {
      if is_move(track, from, to) and can_finish_within(track, to, turns - 1) { left.has(to) }
    }
  }
}

spec fn has_moves_by(track: Track, earliest: Map<Counter, Size>, from: Counter, turn: Int) -> Bool {
  every to: Counter {
    if is_move(track, from, to) { is_at_most(earliest, to, turn) }
  }
}

// Each counter that's been found has finished, is waiting in the frontier or has had its moves
// tried.
spec fn is_sound(survey: Survey) -> Bool {
  survey.earliest.has(survey.track.starting_counter())
    and lists_finishers(survey)
    and every counter, turn in survey.earliest {
      turn <= survey.turns
        and (survey.track.is_finished(counter)
          or (turn == survey.turns and survey.frontier.has(counter))
          or has_moves_by(survey.track, survey.earliest, counter, turn + 1))
    }
}

spec fn lists_finishers(survey: Survey) -> Bool {
  every counter: Counter {
    survey.finishers.has(counter)
      == (survey.earliest.has(counter) and survey.track.is_finished(counter))
  }
}

// The survey has all that it had, and what's new was found on its latest turn.
spec fn extends(survey: Survey, before: Survey) -> Bool {
  lists_finishers(survey)
    and (every counter, turn in before.earliest { survey.earliest.get(counter) == turn })
    and every counter, turn in survey.earliest {
      before.earliest.has(counter)
        or (turn == survey.turns
          and (survey.track.is_finished(counter) or survey.frontier.has(counter)))
    }
}

spec fn sees(survey: Survey, counter: Counter, moves: Int) -> Bool {
  survey.earliest.get(counter) is some(turn)
    and (survey.frontier.is_empty() or turn + moves <= survey.turns)
}

spec fn has_only_ways_home(survey: Survey, left: Map<Counter, Size>) -> Bool {
  every counter, turns in left {
    can_finish_within(survey.track, counter, turns) and sees(survey, counter, turns)
  }
}

spec fn has_origins_by(survey: Survey, left: Map<Counter, Size>, to: Counter, turns: Int) -> Bool {
  every from: Counter {
    if is_move(survey.track, from, to) and sees(survey, from, turns) {
      is_at_most(left, from, turns)
    }
  }
}

// `left` has all that it had before, and these counters with this many turns.
spec fn adds(
  left: Map<Counter, Size>,
  before: Map<Counter, Size>,
  found: [Counter],
  turns: Size,
) -> Bool {
  (every counter, count in before { left.get(counter) == count })
    and (every counter in found { left.get(counter) == turns })
    and every counter, _ in left { before.has(counter) or found.has(counter) }
}

spec fn is_worked_back(survey: Survey, left: Map<Counter, Size>) -> Bool {
  has_only_ways_home(survey, left)
    and (every finisher in survey.finishers { left.get(finisher) == 0 })
    and every to, turns in left { has_origins_by(survey, left, to, turns + 1) }
}

// No way home that the survey has seen is faster than `left` says.
proof fn way_is_found(survey: Survey, left: Map<Counter, Size>, counter: Counter, way: [Counter]) {
  require is_sound(survey) and is_worked_back(survey, left)
  require is_way_home(survey.track, counter, way) and sees(survey, counter, way.size - 1)
  claim is_at_most(left, counter, way.size - 1)
  decreases way.size

  if survey.track.is_finished(counter) { return }
  way_is_found(survey, left, way[1], way[1..])
}

proof fn ways_are_found(survey: Survey, left: Map<Counter, Size>, counter: Counter, turns: Int) {
  require is_sound(survey) and is_worked_back(survey, left)
  claim if sees(survey, counter, turns) and can_finish_within(survey.track, counter, turns) {
    is_at_most(left, counter, turns)
  }

  prove every way: Run {
    if is_way_home(survey.track, counter, way.counters)
        and way.counters.size - 1 <= turns
        and sees(survey, counter, turns) {
      is_at_most(left, counter, turns)
    }
  } by {
    way_is_found(survey, left, counter, way.counters)
  }
}

proof fn entry_is_exact(survey: Survey, left: Map<Counter, Size>, from: Counter, turns: Size) {
  require is_sound(survey) and is_worked_back(survey, left) and left.get(from) == turns
  claim needs(survey.track, from, turns)
  claim every to: Counter {
    if is_move(survey.track, from, to) and can_finish_within(survey.track, to, turns - 1) {
      left.has(to)
    }
  } by {
    prove turns > 0
    prove sees(survey, to, turns - 1)
  }

  ways_are_found(survey, left, from, turns - 1)
}

proof fn run_is_surveyed(survey: Survey, run: [Counter], counter: Counter) {
  require is_sound(survey) and survey.frontier.is_empty() and is_run_to(survey.track, run, counter)
  claim survey.earliest.has(counter)

  prove every turn in 0..run.size { survey.earliest.has(run[turn]) }
}

proof fn worked_back_exactly(survey: Survey, left: Map<Counter, Size>) {
  require is_sound(survey) and is_worked_back(survey, left)
  claim is_exact(survey.track, left)
  claim every counter: Counter {
    if survey.frontier.is_empty()
        and is_reachable(survey.track, counter)
        and can_finish(survey.track, counter) {
      left.has(counter)
    }
  }

  claim if survey.frontier.is_empty() and not left.has(survey.track.starting_counter()) {
    is_par(survey.track, none)
  }

  track = survey.track
  prove every from, turns in left {
    needs(track, from, turns) and every to: Counter {
      if is_move(track, from, to) and can_finish_within(track, to, turns - 1) { left.has(to) }
    }
  } by {
    entry_is_exact(survey, left, from, turns)
  }

  if not survey.frontier.is_empty() { return }
  prove every counter: Counter {
    every run: Run {
      if is_run_to(track, run.counters, counter) { survey.earliest.has(counter) }
    }
  } by {
    run_is_surveyed(survey, run.counters, counter)
  }

  prove every counter: Counter {
    every way: Run {
      if survey.earliest.has(counter) and is_way_home(track, counter, way.counters) {
        left.has(counter)
      }
    }
  } by {
    way_is_found(survey, left, counter, way.counters)
  }
}

pub proof fn found_way_home(track: Track, counter: Counter, way: Run) {
  require is_way_home(track, counter, way.counters)
  claim can_finish(track, counter) and can_finish_within(track, counter, way.counters.size - 1)
}

pub proof fn finishers_need_no_turns(track: Track) {
  claim every counter: Counter {
    if track.is_finished(counter) { can_finish_within(track, counter, 0) }
  } by {
    found_way_home(track, counter, Run { counters: [counter] })
  }
}

pub proof fn one_move_earlier(track: Track, from: Counter, to: Counter, turns: Int) {
  require is_move(track, from, to) and can_finish_within(track, to, turns)
  claim can_finish_within(track, from, turns + 1)

  prove every way: Run {
    if is_way_home(track, to, way.counters) and way.counters.size - 1 <= turns {
      can_finish_within(track, from, turns + 1)
    }
  } by {
    found_way_home(track, from, Run { counters: [from] + way.counters })
  }
}

proof fn one_move_later(track: Track, from: Counter, turns: Int) {
  require can_finish_within(track, from, turns) and not track.is_finished(from)
  claim any to: Counter {
    is_move(track, from, to) and can_finish_within(track, to, turns - 1)
  }

  prove every way: Run {
    if is_way_home(track, from, way.counters) and way.counters.size - 1 <= turns {
      way.counters.size > 1
        and is_move(track, from, way.counters[1])
        and can_finish_within(track, way.counters[1], turns - 1)
    }
  } by {
    found_way_home(track, way.counters[1], Run { counters: way.counters[1..] })
  }
}

pub proof fn needs_one_count(track: Track, counter: Counter, turns: Int) {
  require needs(track, counter, turns)
  claim turns >= 0 and can_finish(track, counter)
  claim every other: Int { can_finish_within(track, counter, other) == (other >= turns) }
}

proof fn best_moves_are_charted(
  track: Track,
  left: Map<Counter, Size>,
  from: Counter,
  turns: Size,
) {
  require is_exact(track, left) and left.get(from) == turns
  claim every to: Counter {
    is_best_move(track, from, to)
      == (is_move(track, from, to) and left.get(to) is some(after) and after + 1 == turns)
  }

  claim track.is_finished(from) or any to: Counter { is_best_move(track, from, to) }

  prove every to: Counter {
    if is_move(track, from, to) and can_finish_within(track, to, turns - 1) {
      left.get(to) is some(after) and after + 1 == turns and loses(track, from, to, 0)
    }
  } by {
    one_move_earlier(track, from, to, left[to])
  }

  if not track.is_finished(from) { one_move_later(track, from, turns) }
}
