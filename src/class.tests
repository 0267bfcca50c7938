import ./coaching { best_way, blame }
import ./helpers { along, point }
import ./runs_file
import ./track_file

fn given_to(student: Student) -> Coaching {
  (student.coaching else panic("the run should be coached")).value
}

test "each run of a class is coached from its own place" {
  // Par is 4 from the start, and 2 from 9. From 0, a wall is in the way.
  track = track_file.parse("""
    paper 20,1
    limit 3
    start 3,0
    beside 9,0 0,0
    wall 1,0 1,1
    checkpoint 12,0 12,1 right
    """)
  runs = runs_file.parse("Ada: 9,0 10,0 11,0 12,0\nBo: 5,0\nCy: 3,0\nDi: 0,0\nEd: 9,0")
  class = Class.coached(track, runs)
  expect class.pars.from_start == 4 and class.pars.from(point(9, 0)) == 2

  [ada, bo, cy, di, ed] = class.students else panic("there should be a student for each run")
  expect blame(given_to(ada)) == [(2, 1, point(12, 0))]
    and bo.coaching is none
    and di.coaching is none
  expect best_way(given_to(cy)) == along([3, 4, 6, 9, 12])
  expect best_way(given_to(ed)) == along([9, 10, 12])
  expect class.totals(track) == [Total { turns_lost: 1, runs_spoiled: 0 }]
}

test "marking states a slower place's par if a run finished from there, and coaching if one began" {
  // Par is 4 from the start and from 2, and 5 from 0 and 1.
  track = track_file.parse("""
    paper 30,1
    limit 4
    start 5,0
    beside 0,0 1,0 2,0
    checkpoint 12,0 12,1 right
    """)
  runs = runs_file.parse("""
    Ada: 0,0 1,0 3,0 6,0 9,0 11,0 12,0
    Bo: 1,0 2,0
    Cy: 2,0 3,0 5,0 8,0 12,0
    Di: 3,0
    """)
  expect Class.marked(track, runs).pars.own_lines == Map.of_pairs([(point(0, 0), 5)])
  expect Class.coached(track, runs).pars.own_lines
    == Map.of_pairs([(point(0, 0), 5), (point(1, 0), 5)])
}
