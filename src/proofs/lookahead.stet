// Why the search for a way out may stop or give up on a counter, and why a race begins safely.
part of lookahead

proof fn found_way_out(track: Track, future: Future) {
  require is_way_out(track, future.counters)
  claim can_avoid_crash(track, future.counters[0])
}

pub proof fn only_dead_ends_follow(track: Track, counter: Counter) {
  require not track.is_finished(counter)
  require every next: Counter {
    if is_move(track, counter, next) { not can_avoid_crash(track, next) }
  }

  claim not can_avoid_crash(track, counter)

  prove every future: Future {
    if is_way_out(track, future.counters) and future.counters[0] == counter { false }
  } by {
    way = future.counters
    if way[way.size - 1] == counter {
      // A loop that starts here is also a loop that starts one move later.
      found_way_out(track, Future { counters: way[1..] + [way[1]] })
    } else {
      found_way_out(track, Future { counters: way[1..] })
    }
  }
}

pub proof fn rest_is_safe(track: Track, place: Point) {
  require is_clear(track, place)
  claim can_avoid_crash(track, Counter.at_rest(place))

  counter = Counter.at_rest(place)
  prove is_move(track, counter, counter)
  found_way_out(track, Future { counters: [counter, counter] })
}
