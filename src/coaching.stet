// Works out where a student's turns went, and what would have been better.
part proofs/coaching

import ./chart {
  Chart, can_finish, finishers_need_no_turns, found_way_home, is_best_move, is_way_home, loses,
  needs, needs_one_count, one_move_earlier,
}
import ./marking { Replay, gentlest, is_nearer, nearest, place_in_tie }
import ./search { Run, is_finishing_run, is_par, is_reachable, is_run, is_run_to }
import ./track { Counter, Fault, Point, Track, is_move }

pub data Coaching {
  losses: List<Loss> = [],
  spoiler: Spoiler? = none,
  // A run that finished doesn't need one.
  best_finish: BestFinish? = none,
}

// A student's move, and the nearest one that loses nothing. Moves are numbered from 1.
pub data Misstep { move: Size, from: Counter, to: Point, better: Counter }

pub data Loss { step: Misstep, turns: Int }

// The move that spoils a run. It has no fault if it's legal, but leaves no way to finish.
pub data Spoiler { step: Misstep, fault: Fault? }

// A fastest way home. It has the counter after move `after`, and then after each further turn.
pub data BestFinish { after: Size, way: List<Counter> }

pub fn BestFinish.turns_in_all(self) -> Int { @after + @way.size - 1 }

// Charts the track for runs from its start, or returns none if it can't be finished from there.
pub fn chart_for(track: Track, replays: [read Replay]) -> Chart? {
  proved require every replay in replays { replay.is_on(track) }
  claim if result is none { is_par(track, none) }
  claim if result is some(chart) {
    chart.track == track and every replay in replays { covers_run(chart, replay.run) }
  }

  var wanted = List<Counter>()
  for done, replay in replays {
    invariant every i in 0..done {
      every counter in replays[i].run { wanted.has(counter) and is_reachable(track, counter) }
    }

    proof run_is_reachable(track, replay)
    wanted.extend(replay.run)
  }

  Chart.of(track, wanted)
}

pub spec fn covers_run(chart: Chart, run: [Counter]) -> Bool {
  every counter in run { chart.covers(counter) }
}

pub fn coach(chart: Chart, replay: Replay) -> Coaching {
  proved require replay.is_on(chart.track) and covers_run(chart, replay.run)
  claim is_coaching(chart.track, replay, result)

  run = replay.run
  par = chart.par()
  var losses = List<Loss>(), before = par
  for move in 1..run.size {
    // The best finish so far is `move - 1 + before`, and the losses are all that it's grown by.
    invariant needs(chart.track, run[move - 1], before)
    invariant every turn in 0..move { can_finish(chart.track, run[turn]) }
    invariant are_losses(chart.track, run, move - 1, losses)
    invariant losses.sum(loss => loss.turns) == move - 1 + before - par

    after = chart.turns_left(run[move]) else {
      proof finished_run_is_unspoiled(chart.track, replay, move)
      return spoiled(chart, run, losses, misstep(chart, run, move, run[move].at), none)
    }

    turns = 1 + after - before
    proof no_move_gains(chart.track, run[move - 1], run[move], before, after)
    if turns > 0 {
      losses.push(Loss { step: misstep(chart, run, move, run[move].at), turns })
    }

    before = after
  }

  proof finishers_need_no_turns(chart.track)
  proof needs_one_count(chart.track, run[run.size - 1], before)
  match replay.ending {
    :finished => Coaching { losses }
    :unfinished => {
      best_finish = BestFinish { after: run.size - 1, way: way_home(chart, run[run.size - 1]) }
      Coaching { losses, best_finish }
    }
    :illegal(fault, to) => spoiled(chart, run, losses, misstep(chart, run, run.size, to), fault)
  }
}

pub spec fn is_coaching(track: Track, replay: Replay, coaching: Coaching) -> Bool {
  opaque

  // The number of the last move that didn't spoil the run.
  last = (coaching.spoiler?.step.move else replay.run.size) - 1
  is_spoiler(track, replay, coaching.spoiler)
    and are_losses(track, replay.run, last, coaching.losses)
    and (coaching.best_finish is none) == (replay.ending is :finished)
    and (if coaching.best_finish is some(best) {
      best.after == last
        and is_best_finish(track, replay.run, best)
        and (if coaching.spoiler is some(spoiler) { best.way.get(1) == spoiler.step.better })
        and is_gentlest_way(track, best.way, if coaching.spoiler is none { 0 } else { 1 })
    })
    and if replay.ending is :finished { adds_up(track, replay.run, coaching) }
}

// A finished run's losses add up to its turns over par.
pub spec fn adds_up(track: Track, run: [Counter], coaching: Coaching) -> Bool {
  coaching.spoiler is none and any par: Int {
    is_par(track, par) and coaching.losses.sum(loss => loss.turns) == run.size - 1 - par
  }
}

// Each move up to `last` is blamed for exactly the turns that it lost, once and in order.
pub spec fn are_losses(track: Track, run: [Counter], last: Int, losses: [Loss]) -> Bool {
  0 <= last < run.size
    and (every loss in losses {
      loss.step.move <= last
        and is_misstep(track, run, loss.step)
        and loss.step.to == run[loss.step.move].at
        and loss.turns > 0
        and loses(track, loss.step.from, run[loss.step.move], loss.turns)
    })
    and (every index in 1..losses.size { losses[index - 1].step.move < losses[index].step.move })
    and every move in 1..last + 1 {
      loses(track, run[move - 1], run[move], 0) or any loss in losses { loss.step.move == move }
    }
}

// The spoiler is the first move that's illegal or leaves no way to finish, if there is one.
pub spec fn is_spoiler(track: Track, replay: Replay, spoiler: Spoiler?) -> Bool {
  run = replay.run
  Spoiler { step, fault } = spoiler
    else return replay.ending is not :illegal(_, _)
      and every counter in run { can_finish(track, counter) }

  is_misstep(track, run, step)
    and (every turn in 0..step.move { can_finish(track, run[turn]) })
    and if step.move < run.size {
      fault is none and step.to == run[step.move].at and not can_finish(track, run[step.move])
    } else {
      fault is some(reason) and replay.ending == :illegal(reason, step.to)
    }
}

// The better move is legal and loses nothing, and is the nearest such move to the student's.
pub spec fn is_misstep(track: Track, run: [Counter], step: Misstep) -> Bool {
  1 <= step.move <= run.size and step.from == run[step.move - 1] and is_better_move(track, step)
}

pub spec fn is_better_move(track: Track, step: Misstep) -> Bool {
  opaque

  is_best_move(track, step.from, step.better) and every other: Counter {
    if is_best_move(track, step.from, other) and other.at != step.better.at {
      is_nearer(step.from, step.to, step.better, other)
    }
  }
}

// Put after the student's moves, it finishes in the turns stated, and nothing from there is faster.
pub spec fn is_best_finish(track: Track, run: [Counter], best: BestFinish) -> Bool {
  opaque

  best.after < run.size
    and best.way.first() == run[best.after]
    and is_finishing_run(track, run[..best.after] + best.way)
    and best.turns_in_all() == (run[..best.after] + best.way).size - 1
    and every other: Run {
      if is_way_home(track, run[best.after], other.counters) {
        best.way.size <= other.counters.size
      }
    }
}

// After this many of its moves, each is the first in the order for ties that loses nothing.
pub spec fn is_gentlest_way(track: Track, way: [Counter], after: Size) -> Bool {
  every turn in after + 1..way.size { is_gentlest_move(track, way[turn - 1], way[turn]) }
}

pub spec fn is_gentlest_move(track: Track, from: Counter, to: Counter) -> Bool {
  opaque

  is_best_move(track, from, to) and every other: Counter {
    if is_best_move(track, from, other) { place_in_tie(from, to) <= place_in_tie(from, other) }
  }
}

fn spoiled(
  chart: Chart,
  run: [Counter],
  take losses: List<Loss>,
  step: Misstep,
  fault: Fault?,
) -> Coaching {
  proved require is_run(chart.track, run)
    and is_misstep(chart.track, run, step)
    and chart.covers(step.better)
  claim result.losses == old losses and result.spoiler == Spoiler { step, fault }
  claim result.best_finish is some(best)
    and best.after == step.move - 1
    and is_best_finish(chart.track, run, best)
    and best.way.get(1) == step.better
    and is_gentlest_way(chart.track, best.way, 1)

  rest = way_home(chart, step.better)
  proof loses_nothing(chart.track, step.from, step.better, rest.size - 1)
  best_finish = BestFinish { after: step.move - 1, way: [step.from] + rest }
  Coaching { losses, spoiler: Spoiler { step, fault }, best_finish }
}

fn misstep(chart: Chart, run: [Counter], move: Size, to: Point) -> Misstep {
  proved require 1 <= move <= run.size and chart.covers(run[move - 1])
  proved require can_finish(chart.track, run[move - 1])
    and not chart.track.is_finished(run[move - 1])
  claim result.move == move and result.to == to and is_misstep(chart.track, run, result)
  claim chart.covers(result.better)
  claim never panics

  from = run[move - 1]
  better = nearest(from, chart.best_moves(from), to)
    else panic("a counter that can still finish has a move that loses nothing")

  Misstep { move, from, to, better }
}

// Returns the counter, and what it is after each turn of a fastest way to the finish.
fn way_home(chart: Chart, start: Counter) -> List<Counter> {
  proved require chart.covers(start) and can_finish(chart.track, start)
  claim is_way_home(chart.track, start, result) and needs(chart.track, start, result.size - 1)
  claim is_gentlest_way(chart.track, result, 0)

  spec turns = chart.turns_left(start) else 0
  var way: List<Counter> = [start]
  loop {
    // Each move takes one off the turns that are left, so there's no best move only at the finish.
    invariant needs(chart.track, way[way.size - 1], turns - (way.size - 1))

    from = way[way.size - 1]
    proof finishers_need_no_turns(chart.track)
    proof needs_one_count(chart.track, from, turns - (way.size - 1))
    next = gentlest(from, chart.best_moves(from)) else return way
    prove is_gentlest_move(chart.track, from, next)
    way.push(next)
  }
}
