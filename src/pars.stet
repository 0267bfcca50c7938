// Par from each place where a run may begin. Most places share the start's.
import ./marking { Replay, are_from_places }
import ./search { Run, is_finishing_run, is_par, par_of }
import ./track { Point, Track }

pub data Pars {
  from_start: Int?,
  // The places that can't be given the start's par.
  others: Map<Point, Int>,
}

pub fn Pars.from(self, place: Point) -> Int? { @others.get(place) else @from_start }

// Each par is right, and no run beats the one that's stated for its place.
pub spec fn Pars.are_right(self, track: Track) -> Bool {
  is_par(track, @from_start)
    and (every place, par in @others {
      track.beside.has(place) and is_par(track.starting_at(place), par) and par != @from_start
    })
    and every place: Point {
      if track.may_begin_at(place) { is_unbeaten(track.starting_at(place), @from(place)) }
    }
}

// No run finishes in fewer turns than this, or at all if it's none.
pub spec fn is_unbeaten(track: Track, par: Int?) -> Bool {
  every run: Run {
    if is_finishing_run(track, run.counters) {
      par is some(turns) and turns <= run.counters.size - 1
    }
  }
}

// A run that finished is measured against exactly the par from where it began.
pub spec fn Pars.can_measure(self, track: Track, entry: Replay?) -> Bool {
  replay = entry else return true
  replay.is_from_a_place(track)
    and if replay.ending is :finished {
      is_par(track.starting_at(replay.place()), @from(replay.place()))
    }
}

// If there's any way to finish from this place, the par that's stated for it is exactly its own.
pub spec fn Pars.is_exact_for(self, track: Track, place: Point) -> Bool {
  is_par(track.starting_at(place), @from(place)) or is_par(track.starting_at(place), none)
}

// Whether a run from some other place can do better than any from the start.
pub fn Pars.is_start_beaten(self) -> Bool { @others.any((_, par) => beats(par, @from_start)) }

// A report only leaves out "from the start" if what it says holds for every place. So it never
// calls a track impossible that somebody can finish.
pub proof fn start_speaks_for_all(track: Track, pars: Pars, place: Point) {
  require pars.are_right(track) and (place == track.start or track.beside.has(place))
  claim if not pars.is_start_beaten() { is_unbeaten(track.starting_at(place), pars.from_start) }
  claim if pars.is_impossible() { is_par(track.starting_at(place), none) }
}

pub fn Pars.is_impossible(self) -> Bool { @from_start is none and @others.is_empty() }

fn beats(turns: Int, par: Int?) -> Bool {
  best = par else return true
  turns < best
}

// The pars to state in a report on these runs. A slower place has its own only if a run finished
// from there, or it's one of those that the caller has already found, in `known`.
pub fn Pars.of(track: Track, replays: [Replay?], known: Map<Point, Int?>) -> Pars {
  proved require are_from_places(track, replays) and are_known(track, known)
  claim result.are_right(track) and every entry in replays { result.can_measure(track, entry) }
  claim every place: Point {
    if track.may_begin_at(place) and known.has(place) { result.is_exact_for(track, place) }
  }

  from_start = if known.get(track.start) is some(par) { par } else { par_of(track) }
  var others = Map<Point, Int>()
  places = track.places()
  for done, place in places {
    invariant every other, par in others {
      other != track.start
        and track.beside.has(other)
        and is_par(track.starting_at(other), par)
        and par != from_start
    }

    invariant every other in places[..done] {
      is_unbeaten(track.starting_at(other), others.get(other) else from_start)
    }

    invariant every entry in replays {
      if entry is some(replay)
          and replay.ending is :finished
          and places[..done].has(replay.place()) {
        is_par(track.starting_at(replay.place()), others.get(replay.place()) else from_start)
      }
    }

    invariant every other in places[..done] {
      if known.get(other) is some(some(par)) { (others.get(other) else from_start) == par }
    }

    if place == track.start { continue }

    // For any other place, it only matters whether it beats the start. So a slow one, or one that's
    // cut off, isn't searched farther ahead than the start was.
    is_wanted = known.has(place) or replays.any(entry => {
      entry is some(replay) and replay.ending is :finished and replay.place() == place
    })

    most_turns = if is_wanted { none } else { from_start.map(turns => turns - 1) }
    found = if known.get(place) is some(par) {
      par
    } else {
      par_of(track.starting_at(place), most_turns)
    }

    if found is some(par) and par != from_start and (is_wanted or beats(par, from_start)) {
      others[place] = par
    }
  }

  Pars { from_start, others }
}

// The pars to state beside runs from the start, whose own par has been found.
pub fn Pars.given_start(track: Track, par: Int?) -> Pars {
  proved require is_par(track, par)
  claim result.are_right(track) and result.from_start == par

  Pars.of(track, [], Map.of_pairs([(track.start, par)]))
}

pub spec fn are_known(track: Track, known: Map<Point, Int?>) -> Bool {
  every place, par in known { is_par(track.starting_at(place), par) }
}
