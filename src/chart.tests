import ./helpers { counter }
import ./search { par_of, reachable }
import ./track_file

fn charted(file: Str, wanted: [Counter]) -> Chart {
  Chart.of(track_file.parse(file), wanted) else panic("it can be finished")
}

const short_strip = "paper 12,2\nlimit 3\nstart 0,0\ncheckpoint 9,0 9,2 right\n"

test "the turns left depend on the velocity, and are none if the finish is out of reach" {
  wanted: List<Counter> = [
    counter(3, 0, 2, 0),
    counter(3, 0, 0, 0),
    counter(2, 0, -3, 0),
    counter(9, 0, 3, 0, passed: 1),
  ]
  chart = charted(short_strip, wanted)
  expect chart.par() == 4
  expect wanted.map(each => chart.turns_left(each)) == [2, 3, none, 0]
}

test "the best moves are those that lose nothing" {
  chart = charted(short_strip, [counter(3, 0, 2, 0), counter(2, 0, -3, 0)])
  expect chart.best_moves(counter(3, 0, 2, 0)).map(to => "{to.at}") == ["6,0", "6,1"]
  expect chart.best_moves(counter(2, 0, -3, 0)).is_empty()
}

test "a track that can't be finished has no chart" {
  track = track_file.parse("{short_strip}{each("wall 7,0 7,2", "checkpoint 13,0 13,2 right")}")
  expect Chart.of(track, [track.starting_counter()]) is none
}

test "a short race is charted on very large paper, with a detour and a certain crash" {
  file = "paper 100000,100000\nlimit 99\nstart 3,0\ncheckpoint 6,0 6,5 right"
  chart = charted(file, [counter(2, 0, -1, 0), counter(0, 0, -2, 0)])
  expect chart.par() == 2
  expect chart.turns_left(counter(2, 0, -1, 0)) == 4
    and chart.turns_left(counter(0, 0, -2, 0)) == none
}

test "a chart that's cut short agrees with one of the whole track" {
  // One move can cross both checkpoints, and most of the paper is far beyond them.
  track = track_file.parse("""
    paper 16,2
    limit 3
    start 1,0
    checkpoint 3,1 3,2 right
    checkpoint 4,0 4,2 right
    """)
  everything = reachable(track).keys()
  whole = Chart.of(track, everything) else panic("it can be finished")
  expect whole.par() == par_of(track)

  var cut_short = 0
  for index in 0..everything.size by 7 {
    wanted = everything[index]
    chart = Chart.of(track, [wanted]) else panic("it can be finished")
    expect chart.turns_left(wanted) == whole.turns_left(wanted)
    expect chart.best_moves(wanted) == whole.best_moves(wanted)
    if chart.left.size < whole.left.size { cut_short += 1 }
  }

  expect cut_short > 10
}
