// Marks or coaches all the runs in a file, and gathers what's found about each in one place.
import ./coaching { Coaching, coach, chart_for, is_coaching }
import ./lookahead { Lookahead }
import ./marking { Blunder, Replay, first_blunder, is_first_blunder, is_replay_of, replay_student }
import ./pars { Pars }
import ./runs_file { StudentRun }
import ./search { is_par }
import ./track { Point, Track, has_clear_places }

// All that a report says about one run.
pub data Student {
  name: Str,
  // It's none if the run isn't marked, since it didn't begin at the start or beside it.
  replay: Replay?,
  blunder: Blunder? = none,
  // It's boxed so that a large class takes no room for it when it's only marked.
  coaching: Box<Coaching>? = none,
}

pub data Class { pars: Pars, students: List<Student> }

// What the class's moves toward one checkpoint cost.
pub data Total { turns_lost: Int = 0, runs_spoiled: Int = 0 }

// There's a student for each run, in the same order, with its name and its moves.
pub spec fn are_students_for(track: Track, runs: [StudentRun], students: [Student]) -> Bool {
  students.size == runs.size and every index, student in students {
    student.name == runs[index].name and is_replay_of(track, runs[index], student.replay)
  }
}

pub spec fn Class.has_right_pars(self, track: Track) -> Bool {
  @pars.are_right(track) and every student in @students { @pars.can_measure(track, student.replay) }
}

// A marked run is told of its first blunder, unless it gets coaching instead.
pub spec fn Student.is_marked(self, track: Track) -> Bool {
  if @replay is some(replay) and @coaching is none { is_first_blunder(track, replay, @blunder) }
}

// A marked run is coached from the place where it began, unless no run can finish from there.
pub spec fn Student.is_coached(self, track: Track) -> Bool {
  replay = @replay else return @coaching is none
  if replay.run.is_empty() { return false }
  from_there = track.starting_at(replay.place())
  if @coaching is some(given) {
    is_coaching(from_there, replay, given.value)
  } else {
    is_par(from_there, none)
  }
}

// A slower place has its par stated only if a run finished from there.
pub fn Class.marked(track: Track, runs: [StudentRun]) -> Class {
  proved require has_clear_places(track)
  claim are_students_for(track, runs, result.students) and result.has_right_pars(track)
  claim every student in result.students { student.coaching is none and student.is_marked(track) }
  claim never panics

  students = replay_all(track, runs)
  var wanted = List<Point>()
  for done, student in students {
    invariant every earlier in students[..done] {
      if earlier.replay is some(replay) and replay.ending is :finished {
        wanted.has(replay.place())
      }
    }

    if student.replay is some(replay) and replay.ending is :finished {
      wanted.push_unique(replay.place())
    }
  }

  var class = Class { pars: Pars.of(track, wanted), students }
  class.find_blunders(track)
  class
}

// A slower place has its par stated if a run began there. This makes one chart for each such place,
// and holds just one at a time.
pub fn Class.coached(track: Track, runs: [StudentRun]) -> Class {
  claim are_students_for(track, runs, result.students) and result.has_right_pars(track)
  claim every student in result.students { student.is_coached(track) }

  // Each student is given the par from their own place, however their run ended.
  claim every student in result.students {
    if student.place() is some(place) { result.pars.is_exact_for(track, place) }
  }

  var students = replay_all(track, runs), searched = Map<Point, Int?>()
  wanted = track.places().filter(place => students.any(student => student.place() == place))
  for done, place in wanted {
    invariant every student in students {
      if student.place() is some(own) { wanted.has(own) }
    }

    invariant every student in students {
      if student.place() is some(own) and not wanted[..done].has(own) {
        student.coaching is none
      } else {
        student.is_coached(track)
      }
    }

    searched[place] = coach_from(track, place, edit students)
  }

  Class { pars: Pars.of(track, wanted, searched), students }
}

// Looks for a blunder in each marked run that has no coaching.
pub fn Class.find_blunders(edit self, track: Track) {
  proved require has_clear_places(track) and @has_right_pars(track)
  claim every student in @students { student.is_marked(track) }
  claim identical(@pars, old @pars) and @students.size == (old @students).size
  claim every index, student in @students {
    student == Student { ..(old @students)[index], blunder: student.blunder }
  }

  claim never panics

  var lookahead = Lookahead.new(track)
  for edit student in @students {
    if student.coaching is none and student.replay is some(replay) {
      student.blunder = first_blunder(edit lookahead, replay)
    }
  }
}

// There's a total for each checkpoint. A move counts toward the one that was next when it began.
pub fn Class.totals(self, track: Track) -> List<Total> {
  var totals = List.filled(track.checkpoints.size, Total {})
  for student in @students {
    coaching = student.coaching else continue
    for loss in coaching.losses { totals[loss.step.from.passed].turns_lost += loss.turns }
    if coaching.spoiler is some(spoiler) { totals[spoiler.step.from.passed].runs_spoiled += 1 }
  }

  totals
}

// Where the run began, if it's marked.
pub fn Student.place(self) -> Point? { @replay?.place() }

fn replay_all(track: Track, runs: [StudentRun]) -> List<Student> {
  claim are_students_for(track, runs, result)
  claim every student in result {
    student.coaching is none and if student.replay is some(replay) { replay.is_from_a_place(track) }
  }

  runs.map(run => Student { name: run.name, replay: replay_student(track, run) })
}

// Coaches the runs that began at this place, and returns its par.
fn coach_from(track: Track, place: Point, edit students: [Student]) -> Int? {
  proved require every student in students {
    if student.replay is some(replay) { replay.is_from_a_place(track) }
  }

  claim is_par(track.starting_at(place), result)
  claim every index, student in students {
    before = (old students)[index]
    if before.place() == place and result is not none {
      student == Student { ..before, coaching: student.coaching } and student.is_coached(track)
    } else {
      student == before
    }
  }

  var replays = List<read Replay>()
  for done, student in students {
    invariant every i in 0..done {
      if students[i].replay is some(replay) and replay.place() == place {
        any listed in replays { listed == replay }
      }
    }

    if student.replay is some(replay) and replay.place() == place { replays.push(replay) }
  }

  chart = try chart_for(track.starting_at(place), replays)
  for edit student in students {
    if student.replay is some(replay) and replay.place() == place {
      student.coaching = Box.of(coach(chart, replay))
    }
  }

  chart.par()
}
