// Finds the fewest turns in which a counter could still finish, for a whole class in one search.
//
// It searches forward from the start, and then back from the finish through what that found. The
// way forward may be cut short, so that a short race can be charted even on very large paper.
import ./lookahead { Lookahead }
import ./search { has_checkpoint_off_paper }
import ./track { Counter, Track }

// `left` has the fewest turns in which each counter can finish.
pub type Chart { pub readonly track: Track, left: Map<Counter, Size> }

// Makes a chart that covers the wanted counters, and every fastest way home from them. It returns
// none if the track can't be finished.
pub fn Chart.of(track: Track, wanted: [Counter]) -> Chart? {
  if has_checkpoint_off_paper(track) { return none }

  var survey = Survey.new(track)
  while survey.finishers.is_empty() {
    if survey.is_complete() { return none }
    survey.advance()
  }

  // Only a complete survey would show that the others can't finish.
  hopeful = safe_counters(track, wanted)
  loop {
    // On most tracks the first doubling completes the survey, so the work is the same for any
    // class.
    goal = 2 * survey.earliest.size
    while survey.earliest.size < goal and not survey.is_complete() { survey.advance() }

    left = survey.work_back()
    if survey.is_complete() or hopeful.all(counter => left.has(counter)) {
      return Chart { track, left }
    }
  }
}

// Returns none if a counter that the chart covers has no way to finish.
pub fn Chart.turns_left(self, counter: Counter) -> Size? { @left.get(counter) }

pub fn Chart.par(self) -> Int {
  @turns_left(@track.starting_counter()) else panic("a charted track can be finished")
}

// Returns the legal moves that lose nothing, for a counter that the chart covers.
pub fn Chart.best_moves(self, from: Counter) -> List<Counter> {
  turns = @turns_left(from) else return []
  @track.moves(from).filter(to => @left.get(to) is some(after) and after + 1 == turns)
}

fn safe_counters(track: Track, counters: [Counter]) -> List<Counter> {
  var lookahead = Lookahead.new(track), safe = List<Counter>()
  for counter in counters {
    if lookahead.is_safe(counter) { safe.push(counter) }
  }

  safe
}

// A breadth-first search from the start, which has looked `turns` turns ahead.
type Survey {
  track: Track,
  turns: Size,
  // The first turn on which a run can have each counter.
  earliest: Map<Counter, Size>,
  // The counters that are still racing, and whose moves haven't been tried.
  frontier: List<Counter>,
  finishers: List<Counter>,
}

fn Survey.new(track: Track) -> Survey {
  var survey = Survey { track, turns: 0, earliest: Map(), frontier: [], finishers: [] }
  survey.add(track.starting_counter())
  survey
}

fn Survey.is_complete(self) -> Bool { @frontier.is_empty() }

// Looks one turn farther ahead.
fn Survey.advance(edit self) {
  @turns += 1
  for from in replace(edit @frontier, []) {
    for to in @track.moves(from) {
      if not @earliest.has(to) { @add(to) }
    }
  }
}

fn Survey.add(edit self, counter: Counter) {
  @earliest[counter] = @turns
  if @track.is_finished(counter) { @finishers.push(counter) } else { @frontier.push(counter) }
}

// Whether the survey has seen every way of making this many more moves from the counter.
fn Survey.sees_past(self, counter: Counter, moves: Int) -> Bool {
  @earliest.get(counter) is some(turn) and (@is_complete() or turn + moves <= @turns)
}

// Returns the turns left, for each counter whose fastest ways home the survey has seen.
fn Survey.work_back(self) -> Map<Counter, Size> {
  var left = Map<Counter, Size>()
  for finisher in @finishers { left[finisher] = 0 }

  var layer = copy @finishers, turns: Size = 0
  while not layer.is_empty() {
    turns += 1
    for to in replace(edit layer, []) {
      for from in @track.possible_origins(to) {
        if not left.has(from) and @sees_past(from, turns) and @track.leads_to(from, to) {
          left[from] = turns
          layer.push(from)
        }
      }
    }
  }

  left
}
