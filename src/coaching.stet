// Works out where a student's turns went, and what would have been better.
import ./chart { Chart }
import ./marking { Replay, gentlest, nearest }
import ./track { Counter, Fault, Point }

pub data Advice {
  losses: List<Loss> = [],
  spoiler: Spoiler? = none,
  // A run that finished doesn't need one.
  best_finish: BestFinish? = none,
}

// A student's move, and the nearest one that loses nothing. Moves are numbered from 1.
pub data Misstep { move: Size, from: Counter, to: Point, better: Counter }

pub data Loss { step: Misstep, turns: Int }

// The move that spoils a run. It has no fault if it's legal, but leaves no way to finish.
pub data Spoiler { step: Misstep, fault: Fault? }

// A fastest way home. It has the counter after move `after`, and then after each further turn.
pub data BestFinish { after: Size, way: List<Counter> }

pub fn BestFinish.turns_in_all(self) -> Int { @after + @way.size - 1 }

// The chart has to cover the run.
pub fn advise(chart: Chart, replay: Replay) -> Advice {
  run = replay.run
  var losses = List<Loss>(), before = chart.par()
  for move in 1..run.size {
    after = chart.turns_left(run[move])
      else return spoiled(chart, losses, misstep(chart, run, move, run[move].at), none)

    turns = 1 + after - before
    if turns > 0 {
      losses.push(Loss { step: misstep(chart, run, move, run[move].at), turns })
    }

    before = after
  }

  match replay.ending {
    :finished => Advice { losses }
    :unfinished => {
      best_finish = BestFinish { after: run.size - 1, way: way_home(chart, run[run.size - 1]) }
      Advice { losses, best_finish }
    }
    :illegal(fault, to) => spoiled(chart, losses, misstep(chart, run, run.size, to), fault)
  }
}

fn spoiled(chart: Chart, take losses: List<Loss>, step: Misstep, fault: Fault?) -> Advice {
  way = [step.from] + way_home(chart, step.better)
  Advice {
    losses,
    spoiler: Spoiler { step, fault },
    best_finish: BestFinish { after: step.move - 1, way },
  }
}

fn misstep(chart: Chart, run: [Counter], move: Size, to: Point) -> Misstep {
  from = run[move - 1]
  better = nearest(from, chart.best_moves(from), to)
    else panic("a counter that can still finish has a move that loses nothing")

  Misstep { move, from, to, better }
}

// Returns the counter, and what it is after each turn of a fastest way to the finish.
fn way_home(chart: Chart, start: Counter) -> List<Counter> {
  var way: List<Counter> = [start]
  loop {
    from = way[way.size - 1]
    next = gentlest(from, chart.best_moves(from)) else return way
    way.push(next)
  }
}
