// Checkpoints, and which of them a move counts.
part proofs/checkpoint

import ./geometry { Segment, Shares, Spot, meet_at, meeting_straddles, share_a_point, touches }

// A line between two posts. It's crossed from its right side to its left, so a driver who's going
// the right way has `line.from` on the left.
pub data Checkpoint { line: Segment }

// The way that a teacher says a checkpoint is to be crossed.
pub table Direction | x: i8 | y: i8 {
  right             | 1     | 0
  left              | -1    | 0
  up                | 0     | 1
  down              | 0     | -1
}

// A point of an endless line: `share / whole` of the way from one of its posts to the other.
pub spec data Along { share: Int, whole: Int }

// Whether going straight in this direction from the spot leads to that point. It's written without
// `Segment.side` or Direction's columns, since it's what they're checked against.
pub spec fn leads_to_line(spot: Spot, direction: Direction, posts: Segment, along: Along) -> Bool {
  Along { share, whole } = along
  rightward = posts.from.x * (whole - share) + posts.to.x * share - spot.x * whole
  upward = posts.from.y * (whole - share) + posts.to.y * share - spot.y * whole
  whole > 0 and match direction {
    :right => rightward > 0 and upward == 0
    :left => rightward < 0 and upward == 0
    :up => upward > 0 and rightward == 0
    :down => upward < 0 and rightward == 0
  }
}

// Whether the line through the posts is still ahead, for somebody who's going in this direction.
pub spec fn is_behind(spot: Spot, posts: Segment, direction: Direction) -> Bool {
  opaque

  any along: Along { leads_to_line(spot, direction, posts, along) }
}

// Whether the checkpoint is the one that a teacher means by these posts and this direction.
pub spec fn is_as_written(checkpoint: Checkpoint, posts: Segment, direction: Direction) -> Bool {
  (checkpoint.line == posts or checkpoint.line == Segment { from: posts.to, to: posts.from })
    and every move: Segment {
      crosses(move, checkpoint)
        == (is_behind(move.from, posts, direction)
          and not is_behind(move.to, posts, direction)
          and share_a_point(move, posts))
    }
}

// Returns none if the direction runs along the line between the posts, and not across it.
pub fn Checkpoint.facing(posts: Segment, direction: Direction) -> Checkpoint? {
  claim if result is some(checkpoint) { is_as_written(checkpoint, posts, direction) }
  claim (result is none) == match direction {
    :right | :left => posts.from.y == posts.to.y
    :up | :down => posts.from.x == posts.to.x
  }

  // Order the posts so that the direction leads to the line's left side.
  Segment { from, to } = posts
  leftward = (to.x - from.x) * direction.y - (to.y - from.y) * direction.x
  if leftward == 0 { return none }
  line = if leftward > 0 { posts } else { Segment { from: to, to: from } }
  proof faces_as_written(line, posts, direction)
  Checkpoint { line }
}

// A move crosses a checkpoint if it starts behind the line, ends on or past it, and goes through or
// between the posts.
pub spec fn crosses(move: Segment, checkpoint: Checkpoint) -> Bool {
  checkpoint.line.side(move.from) < 0 <= checkpoint.line.side(move.to)
    and share_a_point(move, checkpoint.line)
}

// Whether the move meets `earlier` after a smaller share of its length than it meets `later`.
pub spec fn meets_in_order(move: Segment, earlier: Checkpoint, later: Checkpoint) -> Bool {
  every one: Shares {
    every two: Shares {
      if meet_at(move, earlier.line, one) and meet_at(move, later.line, two) {
        one.first * two.whole < two.first * one.whole
      }
    }
  }
}

// Whether a move counts checkpoint `index`, given that it has counted those from `passed` up to it.
pub spec fn is_in_turn(checkpoints: [Checkpoint], passed: Int, move: Segment, index: Int) -> Bool {
  opaque

  0 <= passed <= index < checkpoints.size
    and crosses(move, checkpoints[index])
    and (index == passed or meets_in_order(move, checkpoints[index - 1], checkpoints[index]))
}

// Returns how many checkpoints have been passed after a move, if `passed` had been before it.
pub fn passed_after(checkpoints: [Checkpoint], passed: Size, move: Segment) -> Size {
  // Each checkpoint that counts was crossed the right way, and after the one before it.
  claim every index in passed..result { is_in_turn(checkpoints, passed, move, index) }

  // None that should count is left out, and none is taken back.
  claim result >= passed and not is_in_turn(checkpoints, passed, move, result)
  claim never panics
  claim terminates

  var count = passed
  while count < checkpoints.size {
    next = checkpoints[count]
    if not next.is_crossed_by(move) { break }
    if count > passed and not comes_first(move, checkpoints[count - 1], next) { break }
    count += 1
  }

  count
}

pub fn Checkpoint.is_crossed_by(self, move: Segment) -> Bool {
  claim result == crosses(move, self)

  @line.side(move.from) < 0 <= @line.side(move.to) and touches(move, @line)
}

// A line divides a move in the ratio of the move's distances behind it and beyond it, so this
// compares those ratios.
fn comes_first(move: Segment, a: Checkpoint, b: Checkpoint) -> Bool {
  proved require crosses(move, a) and crosses(move, b)
  claim result == meets_in_order(move, a, b)

  (behind_a, beyond_a) = (-a.line.side(move.from), a.line.side(move.to))
  (behind_b, beyond_b) = (-b.line.side(move.from), b.line.side(move.to))
  proof ratios_give_the_order(move, a, b)
  i128(behind_a) * beyond_b < i128(behind_b) * beyond_a
}
