import ./helpers { counter }
import ./search
import ./track { SquaresPerTurn, Velocity }
import ./track_file

fn course(more: Str) -> Track { track_file.parse("paper 30,10\nlimit 4\nstart 0,5\n{more}") }

// Up to a wall at x = 20, and back.
const there_and_back = "wall 20,0 20,10\ncheckpoint 18,0 18,10 right\ncheckpoint 1,0 1,10 left"

fn braking_xs(track: Track, speed: SquaresPerTurn) -> List<Int> {
  var lookahead = Lookahead.new(track), xs = List<Int>()
  for x in 0..20 {
    if must_brake(edit lookahead, counter(x, 5, speed, 0)) { xs.push(x) }
  }

  xs
}

test "braking is needed from where holding the speed is too late, until braking is too" {
  expect braking_xs(course(there_and_back), 4) == [10, 11, 12, 13]
  expect braking_xs(course(there_and_back), 2) == [17, 18]

  // At speed 1, a counter can turn along the wall without slowing down.
  expect braking_xs(course(there_and_back), 1) == []
  expect braking_xs(course(there_and_back), 0) == []
}

test "there's no need to brake for the finish, or for a wall that can be steered around" {
  expect braking_xs(course("wall 20,0 20,10\ncheckpoint 15,0 15,10 right"), 4).all(x => x >= 15)
  expect not braking_xs(course("wall 20,4 20,6\ncheckpoint 26,0 26,10 right"), 4).has(10)
}

test "braking begins once, however long it goes on" {
  var lookahead = Lookahead.new(course(there_and_back))
  expect not begins_after(edit lookahead, counter(5, 5, 4, 0), counter(9, 5, 4, 0))
  expect begins_after(edit lookahead, counter(9, 5, 4, 0), counter(13, 5, 4, 0))
  expect not begins_after(edit lookahead, counter(13, 5, 4, 0), counter(16, 5, 3, 0))

  run = [counter(5, 5, 4, 0), counter(9, 5, 4, 0), counter(13, 5, 4, 0), counter(16, 5, 3, 0)]
  expect turns_on(course(there_and_back), run) == Set.of([2])
}

fn xs_of(counters: [Counter]) -> List<Int> {
  Set.of(counters.map(counter => Int(counter.at.x))).keys().sorted()
}

test "a velocity's places are only those that a run can get to" {
  track = course(there_and_back)
  expect xs_of(at_velocity(track, Velocity { x: 4, y: 0 })) == [10, 11, 12, 13]
  expect at_velocity(track, Velocity { x: 5, y: 0 }).is_empty()

  // Nothing gets behind this fence, and there's no room in front of it to reach speed 4 and stop.
  expect at_velocity(course("{there_and_back}\nwall 12,0 12,10"), Velocity { x: 4, y: 0 })
    .is_empty()
}

test "the fastest runs' places cover every way to tie" {
  track = course(there_and_back)
  places = on_fastest_runs(search.solve(track) else panic("it can be finished"))

  // From 11 at speed 4, turning around takes a turn longer than it does from the other three.
  expect xs_of(places.filter(counter => counter.velocity.x == 4)) == [10, 12, 13]
  expect places.any(counter => counter.at.y < 5) and places.any(counter => counter.at.y > 5)
}
