import ./helpers { point }
import ./track_file

// Par is 4 from the start at 5, and from 2 to 5. It's 3 from 6 to 8, and 5 from 0 or 1.
fn lined_up(more: Str) -> Track {
  track_file.parse("paper 30,1\nlimit 4\nstart 5,0\ncheckpoint 12,0 12,1 right\n{more}")
}

fn Pars.listed(self) -> List<(Int, Int)> { @own_lines.map((place, par) => (Int(place.x), par)) }

test "if none is wanted, only a place that beats the start has a par of its own" {
  pars = Pars.of(lined_up("beside 11,0 0,0 5,0 2,0 6,0 11,0"), [])
  expect pars.from_start == 4 and pars.listed() == [(11, 1), (6, 3)] and pars.is_start_beaten()
  expect pars.from(point(6, 0)) == 3 and pars.from(point(2, 0)) == 4
  expect not Pars.of(lined_up("beside 0,0 2,0"), []).is_start_beaten()
}

test "a slower place has a par of its own only if it's wanted, whatever has been searched" {
  track = lined_up("beside 0,0 1,0 2,0")
  every_par = Map.of(track.places(), place => (place, par_of(track.starting_at(place))))
  searched = each(Map(), every_par)

  pars = Pars.of(track, [point(0, 0), point(2, 0)], searched)
  expect pars.from_start == 4 and pars.listed() == [(0, 5)] and not pars.is_start_beaten()

  all = Pars.of(track, track.places(), searched)
  expect all.from_start == 4 and all.listed() == [(0, 5), (1, 5)] and not all.is_start_beaten()
}

test "a place whose par equals the start's has no line, even if another beats them both" {
  pars = Pars.of(lined_up("beside 2,0 6,0"), [point(2, 0), point(6, 0)])
  expect pars.listed() == [(6, 3)] and pars.from(point(2, 0)) == 4
}

test "any place that can finish beats a start that can't" {
  pars = Pars.of(lined_up("beside 0,0 9,0\nwall 8,0 8,1"), [])
  expect pars.from_start == none and pars.listed() == [(9, 2)] and pars.is_start_beaten()
}

test "a place that's far away on very large paper isn't searched to the finish" {
  file = "paper 100000,100000\nlimit 99\nstart 3,0\nbeside 50000,50000\ncheckpoint 6,0 6,5 right"
  pars = Pars.of(track_file.parse(file), [])
  expect pars.from_start == 2 and pars.own_lines.is_empty()
}
