// Par from each place where a run may begin. Most places share the start's.
import ./marking { Replay }
import ./search { Run, is_finishing_run, is_par, par_of }
import ./track { Point, Track }

pub data Pars {
  from_start: Int?,
  // The places that get a line of their own, in the track's order. `Pars.of` says which those are.
  // Any other is given the start's par, which it can't beat, but may be unable to match.
  own_lines: Map<Point, Int>,
}

pub fn Pars.from(self, place: Point) -> Int? { @own_lines.get(place) else @from_start }

// Each par is right, and no run beats the one that's stated for its place.
pub spec fn Pars.are_right(self, track: Track) -> Bool {
  is_par(track, @from_start)
    and (every place, par in @own_lines {
      track.beside.has(place) and is_par(track.starting_at(place), par) and par != @from_start
    })
    and every place: Point {
      if track.may_begin_at(place) { is_unbeaten(track.starting_at(place), @from(place)) }
    }
}

// No run finishes in fewer turns than this, or at all if it's none.
pub spec fn is_unbeaten(track: Track, par: Int?) -> Bool {
  every run: Run {
    if is_finishing_run(track, run.counters) {
      par is some(turns) and turns <= run.counters.size - 1
    }
  }
}

// A run that finished is measured against exactly the par from where it began.
pub spec fn Pars.can_measure(self, track: Track, entry: Replay?) -> Bool {
  replay = entry else return true
  replay.is_from_a_place(track)
    and if replay.ending is :finished {
      is_par(track.starting_at(replay.place()), @from(replay.place()))
    }
}

// If there's any way to finish from this place, the par that's stated for it is exactly its own.
pub spec fn Pars.is_exact_for(self, track: Track, place: Point) -> Bool {
  is_par(track.starting_at(place), @from(place)) or is_par(track.starting_at(place), none)
}

// Whether a run from some other place can do better than any from the start.
pub fn Pars.is_start_beaten(self) -> Bool { @own_lines.any((_, par) => beats(par, @from_start)) }

// A report only leaves out "from the start" if what it says holds for every place. So it never
// calls a track impossible that somebody can finish.
pub proof fn start_speaks_for_all(track: Track, pars: Pars, place: Point) {
  require pars.are_right(track) and (place == track.start or track.beside.has(place))
  claim if not pars.is_start_beaten() { is_unbeaten(track.starting_at(place), pars.from_start) }
  claim if pars.is_impossible() { is_par(track.starting_at(place), none) }
}

pub fn Pars.is_impossible(self) -> Bool { @from_start is none and @own_lines.is_empty() }

fn beats(turns: Int, par: Int?) -> Bool {
  best = par else return true
  turns < best
}

// The pars to state in a report. A place that beats the start always gets a line of its own, and a
// slower one only if it's `wanted`. A place whose par equals the start's never does.
//
// `searched` has any pars that the caller has already found. It saves time, and changes no answer.
pub fn Pars.of(track: Track, wanted: [Point], searched: Map<Point, Int?> = Map()) -> Pars {
  proved require are_pars(track, searched)
  claim result.are_right(track)
  claim every place in wanted {
    if track.may_begin_at(place) { result.is_exact_for(track, place) }
  }

  from_start = exact_par(track, track.start, searched)
  var own_lines = Map<Point, Int>()
  places = track.places()
  for done, place in places {
    invariant every other, par in own_lines {
      other != track.start
        and track.beside.has(other)
        and is_par(track.starting_at(other), par)
        and par != from_start
    }

    invariant every other in places[..done] {
      is_unbeaten(track.starting_at(other), own_lines.get(other) else from_start)
    }

    invariant every other in places[..done] {
      if wanted.has(other) { Pars { from_start, own_lines }.is_exact_for(track, other) }
    }

    if place == track.start { continue }
    found = if wanted.has(place) {
      exact_par(track, place, searched)
    } else {
      par_if_faster(track, place, from_start)
    }

    if found is some(par) and par != from_start { own_lines[place] = par }
  }

  Pars { from_start, own_lines }
}

// The pars to state beside runs from the start, whose own par has been found.
pub fn Pars.given_start(track: Track, par: Int?) -> Pars {
  proved require is_par(track, par)
  claim result.are_right(track) and result.from_start == par

  Pars.of(track, wanted: [], searched: Map.of_pairs([(track.start, par)]))
}

pub spec fn are_pars(track: Track, searched: Map<Point, Int?>) -> Bool {
  every place, par in searched { is_par(track.starting_at(place), par) }
}

fn exact_par(track: Track, place: Point, searched: Map<Point, Int?>) -> Int? {
  proved require are_pars(track, searched)
  claim is_par(track.starting_at(place), result)

  if searched.get(place) is some(par) { par } else { par_of(track.starting_at(place)) }
}

// Returns none unless the place beats the start. So a slow place, or one that's cut off, isn't
// searched farther ahead than the start was.
fn par_if_faster(track: Track, place: Point, from_start: Int?) -> Int? {
  par_of(track.starting_at(place), most_turns: from_start.map(turns => turns - 1))
}
