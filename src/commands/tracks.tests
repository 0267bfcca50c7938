// The tracks and runs that the tests of more than one command use.

pub const kidney: Str = embed "../../examples/kidney.track"
pub const kidney_runs: Str = embed "../../examples/kidney.runs"

pub const strip = """
  paper 30,2
  limit 4
  start 0,1
  checkpoint 4,0 4,2 right
  checkpoint 5,0 5,2 right
  checkpoint 14,0 14,2 right
  """

pub const fence = "paper 8,11\nlimit 2\nstart 0,0\nwall 0,8 7,8\ncheckpoint 0,11 8,11 up\n"

pub const bend = """
  paper 12,9
  limit 3
  start 1,2
  wall 0,4 8,4 8,9
  checkpoint 5,0 5,4 right
  checkpoint 8,7 12,7 up
  """

// Par is 5 from each of its three places.
pub const three_abreast = "{bend}\nbeside 1,1 1,3"

// Par is 4 from the start, 2 from 9,0 and 5 from 2,0. From 0,0, a wall is in the way.
pub const lanes = """
  paper 20,1
  limit 3
  start 3,0
  beside 9,0 2,0 0,0
  wall 1,0 1,1
  checkpoint 12,0 12,1 right
  """

pub const lane_runs = """
  Near: 9,0 10,0 11,0 12,0
  Far: 2,0 3,0 5,0 7,0 9,0 12,0
  Shut in: 0,0 1,0
  """

// Par is 3 from the start and from 4,0. It's 4 from 2,1, and 5 from 0,1 and 0,2.
pub const slow_lanes = """
  paper 12,2
  limit 3
  start 4,1
  beside 0,1 0,2 4,0 2,1
  checkpoint 10,0 10,2 right
  """

pub const slow_lane_runs = """
  Cy: 2,1 4,1
  Bo: 0,1 1,1 3,1
  Di: 4,0 5,0
  """

// It's `lanes` in another order, and with 4,1, whose par equals the start's.
pub const level_lanes = """
  paper 20,1
  limit 3
  start 3,0
  beside 2,0 4,1 9,0 0,0
  wall 1,0 1,1
  checkpoint 12,0 12,1 right
  """

pub const level_lane_runs = """
  Near: 9,0 10,0 11,0 12,0
  Level: 4,1 5,1 7,1 10,1 13,1
  Far: 2,0 3,0 5,0
  Shut in: 0,0 1,0
  """
