// How the turns that a counter needs change along a run.
part of coaching

proof fn run_is_reachable(track: Track, replay: Replay) {
  require replay.is_on(track)
  claim every turn in 0..replay.run.size { is_reachable(track, replay.run[turn]) } by {
    prove is_run_to(track, Run { counters: replay.run[..turn + 1] }.counters, replay.run[turn])
  }
}

proof fn finished_run_is_unspoiled(track: Track, replay: Replay, turn: Int) {
  require replay.is_on(track) and 0 <= turn < replay.run.size
  claim if replay.ending is :finished { can_finish(track, replay.run[turn]) } by {
    found_way_home(track, replay.run[turn], Run { counters: replay.run[turn..] })
  }
}

proof fn no_move_gains(track: Track, from: Counter, to: Counter, before: Size, after: Size) {
  require is_move(track, from, to) and needs(track, from, before) and needs(track, to, after)
  claim 1 + after - before >= 0 and loses(track, from, to, 1 + after - before)

  one_move_earlier(track, from, to, after)
}

proof fn loses_nothing(track: Track, from: Counter, to: Counter, turns: Int) {
  require is_best_move(track, from, to) and needs(track, to, turns)
  claim needs(track, from, turns + 1)
}
