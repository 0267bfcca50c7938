// Finds the fewest turns in which a counter could still finish, for a whole class in one search.
//
// It searches forward from the start, and then back from the finish through what that found. The
// way forward may be cut short, so that a short race can be charted even on very large paper.
part proofs/chart

import ./lookahead { Lookahead }
import ./search { Run, has_checkpoint_off_paper, is_par, is_reachable, is_run_to }
import ./track { Counter, Track, is_legal, is_move }

// A way home is a series of legal moves from this counter that finishes the race.
pub spec fn is_way_home(track: Track, counter: Counter, way: [Counter]) -> Bool {
  way.size > 0
    and way[0] == counter
    and is_legal(track, way)
    and track.is_finished(way[way.size - 1])
}

pub spec fn can_finish(track: Track, counter: Counter) -> Bool {
  opaque

  any way: Run { is_way_home(track, counter, way.counters) }
}

pub spec fn can_finish_within(track: Track, counter: Counter, turns: Int) -> Bool {
  opaque

  any way: Run {
    is_way_home(track, counter, way.counters) and way.counters.size - 1 <= turns
  }
}

// Whether the counter can finish in this many turns, and no fewer.
pub spec fn needs(track: Track, counter: Counter, turns: Int) -> Bool {
  can_finish_within(track, counter, turns) and not can_finish_within(track, counter, turns - 1)
}

// Whether spending a turn to go from one counter to the other adds this many to the best finish.
pub spec fn loses(track: Track, from: Counter, to: Counter, turns: Int) -> Bool {
  opaque

  any before: Int {
    needs(track, from, before) and needs(track, to, before - 1 + turns)
  }
}

pub spec fn is_best_move(track: Track, from: Counter, to: Counter) -> Bool {
  is_move(track, from, to) and loses(track, from, to, 0)
}

// `left` has the fewest turns in which each counter can finish.
pub type Chart { pub readonly track: Track, left: Map<Counter, Size> }
  claim @left.has(@track.starting_counter()) and is_exact(@track, @left)

// Whether the chart can be asked about this counter.
pub spec fn Chart.covers(self, counter: Counter) -> Bool {
  @left.has(counter) or not can_finish(@track, counter)
}

// Makes a chart that covers the wanted counters, and every fastest way home from them. It returns
// none if the track can't be finished.
pub fn Chart.of(track: Track, wanted: [Counter]) -> Chart? {
  claim if result is none { is_par(track, none) }
  claim if result is some(chart) {
    chart.track == track and every counter in wanted {
      if is_reachable(track, counter) { chart.covers(counter) }
    }
  }

  if has_checkpoint_off_paper(track) { return none }

  // Only a complete survey would show that the others can't finish.
  hopeful = safe_counters(track, wanted)
  var survey = Survey.new(track)
  while survey.finishers.is_empty() and not survey.is_complete() { survey.advance() }

  loop {
    // On most tracks the first doubling completes the survey, so any class takes the same work.
    goal = 2 * survey.earliest.size
    while survey.earliest.size < goal and not survey.is_complete() { survey.advance() }

    left = survey.work_back()
    proof worked_back_exactly(survey, left)
    if left.has(track.starting_counter()) {
      if survey.is_complete() or hopeful.all(counter => left.has(counter)) {
        return Chart { track, left }
      }
    } else if survey.is_complete() {
      return none
    }
  }
}

// Returns none if a counter that the chart covers has no way to finish.
pub fn Chart.turns_left(self, counter: Counter) -> Size? {
  claim if result is some(turns) {
    needs(@track, counter, turns) and can_finish(@track, counter)
  }

  claim if result is none and @covers(counter) { not can_finish(@track, counter) }

  @left.get(counter)
}

pub fn Chart.par(self) -> Size {
  claim is_par(@track, result) and needs(@track, @track.starting_counter(), result)
  claim never panics

  par = @turns_left(@track.starting_counter()) else panic("a charted track can be finished")
  par
}

// Returns the legal moves that lose nothing.
pub fn Chart.best_moves(self, from: Counter) -> List<Counter> {
  proved require @covers(from)
  claim every to: Counter { result.has(to) == is_best_move(@track, from, to) }
  claim every to in result { @covers(to) }
  claim if can_finish(@track, from) and not @track.is_finished(from) { not result.is_empty() }

  turns = @turns_left(from) else return []
  proof best_moves_are_charted(@track, @left, from, turns)
  @track.moves(from).filter(to => @left.get(to) is some(after) and after + 1 == turns)
}

fn safe_counters(track: Track, counters: [Counter]) -> List<Counter> {
  claim every counter in counters {
    if can_finish(track, counter) { result.has(counter) }
  }

  var lookahead = Lookahead.new(track), safe = List<Counter>()
  for counter in counters {
    if lookahead.is_safe(counter) { safe.push(counter) }
  }

  safe
}

// A breadth-first search from the start, which has looked `turns` turns ahead.
type Survey {
  track: Track,
  turns: Size,
  // The first turn on which a run can have each counter.
  earliest: Map<Counter, Size>,
  // The counters that are still racing, and whose moves haven't been tried.
  frontier: List<Counter>,
  finishers: List<Counter>,
}

fn Survey.new(track: Track) -> Survey {
  claim result.track == track and is_sound(result)

  var survey = Survey { track, turns: 0, earliest: Map(), frontier: [], finishers: [] }
  survey.add(track.starting_counter())
  survey
}

fn Survey.is_complete(self) -> Bool { @frontier.is_empty() }

// Looks one turn farther ahead.
fn Survey.advance(edit self) {
  proved require is_sound(self)
  claim @track == old @track and is_sound(self)

  @turns += 1
  layer = replace(edit @frontier, [])
  for done, from in layer {
    invariant @track == old @track and @turns == old @turns + 1 and extends(self, old self)
    invariant every i in 0..done { has_moves_by(@track, @earliest, layer[i], @turns) }

    moves = @track.moves(from)
    for tried, to in moves {
      invariant @track == old @track and @turns == old @turns + 1 and extends(self, old self)
      invariant every i in 0..done { has_moves_by(@track, @earliest, layer[i], @turns) }
      invariant every i in 0..tried { is_at_most(@earliest, moves[i], @turns) }

      if not @earliest.has(to) { @add(to) }
    }
  }
}

fn Survey.add(edit self, counter: Counter) {
  @earliest[counter] = @turns
  if @track.is_finished(counter) { @finishers.push(counter) } else { @frontier.push(counter) }
}

// Whether the survey has seen every way of making this many more moves from the counter.
fn Survey.sees_past(self, counter: Counter, moves: Size) -> Bool {
  claim result == sees(self, counter, moves)

  @earliest.get(counter) is some(turn) and (@is_complete() or turn + moves <= @turns)
}

// Returns the turns left, for each counter whose fastest ways home the survey has seen.
fn Survey.work_back(self) -> Map<Counter, Size> {
  proved require is_sound(self)
  claim is_worked_back(self, result)

  var left = Map<Counter, Size>()
  for finisher in @finishers {
    invariant every counter, turns in left { turns == 0 and @finishers.has(counter) }

    left[finisher] = 0
  }

  proof finishers_need_no_turns(@track)
  var layer = copy @finishers, turns: Size = 0
  while not layer.is_empty() {
    invariant has_only_ways_home(self, left)
      and every finisher in @finishers { left.get(finisher) == 0 }
    invariant every counter in layer { left.get(counter) == turns }
    invariant every counter, after in left {
      after <= turns
        and ((after == turns and layer.has(counter))
          or has_origins_by(self, left, counter, after + 1))
    }

    turns += 1
    layer = @step_back(layer, turns, edit left)
  }

  left
}

// Returns the new counters that are one move before the layer, and notes that they need `turns`.
fn Survey.step_back(
  self,
  layer: [Counter],
  turns: Size,
  edit left: Map<Counter, Size>,
) -> List<Counter> {
  proved require has_only_ways_home(self, left) and every _, after in left { after <= turns }
  proved require every to in layer { can_finish_within(@track, to, turns - 1) }
  claim has_only_ways_home(self, left) and adds(left, old left, result, turns)
  claim every to in layer { has_origins_by(self, left, to, turns) }

  var found = List<Counter>()
  for done, to in layer {
    invariant has_only_ways_home(self, left) and adds(left, old left, found, turns)

    origins = @track.possible_origins(to)
    for tried, from in origins {
      invariant has_only_ways_home(self, left) and adds(left, old left, found, turns)
      invariant every i in 0..done { has_origins_by(self, left, layer[i], turns) }
      invariant every i in 0..tried {
        if is_move(@track, origins[i], to) and sees(self, origins[i], turns) {
          is_at_most(left, origins[i], turns)
        }
      }

      if not left.has(from) and @sees_past(from, turns) and @track.leads_to(from, to) {
        proof one_move_earlier(@track, from, to, turns - 1)
        left[from] = turns
        found.push(from)
      }
    }
  }

  found
}
