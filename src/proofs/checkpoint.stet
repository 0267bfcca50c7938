// Why the ratios in `comes_first` say which line a move meets first, and why the right side of a
// checkpoint's line is the one that's behind it.
part of checkpoint

spec fn has_lower_ratio(move: Segment, a: Checkpoint, b: Checkpoint) -> Bool {
  -a.line.side(move.from) * b.line.side(move.to) < -b.line.side(move.from) * a.line.side(move.to)
}

proof fn ratios_give_the_order(move: Segment, a: Checkpoint, b: Checkpoint) {
  require crosses(move, a) and crosses(move, b)
  claim has_lower_ratio(move, a, b) == meets_in_order(move, a, b)

  prove every one: Shares {
    every two: Shares {
      if meet_at(move, a.line, one) and meet_at(move, b.line, two) {
        has_lower_ratio(move, a, b) == (one.first * two.whole < two.first * one.whole)
      }
    }
  } by {
    meeting_straddles(move, a.line, one)
    meeting_straddles(move, b.line, two)
    same_order(
      -a.line.side(move.from),
      a.line.side(move.to),
      one,
      -b.line.side(move.from),
      b.line.side(move.to),
      two,
    )
  }
}

proof fn same_order(
  behind_a: Int,
  beyond_a: Int,
  one: Shares,
  behind_b: Int,
  beyond_b: Int,
  two: Shares,
) {
  require behind_a > 0, beyond_a >= 0, one.whole > 0, behind_b > 0, beyond_b >= 0, two.whole > 0
  require behind_a * (one.whole - one.first) == beyond_a * one.first
  require behind_b * (two.whole - two.first) == beyond_b * two.first
  claim (behind_a * beyond_b < behind_b * beyond_a)
    == (one.first * two.whole < two.first * one.whole)
}

spec fn leads_leftward(line: Segment, direction: Direction) -> Bool {
  match direction {
    :right => line.to.y < line.from.y
    :left => line.to.y > line.from.y
    :up => line.to.x > line.from.x
    :down => line.to.x < line.from.x
  }
}

proof fn faces_as_written(line: Segment, posts: Segment, direction: Direction) {
  require line == posts or line == Segment { from: posts.to, to: posts.from }
  require leads_leftward(line, direction)
  claim is_as_written(Checkpoint { line }, posts, direction)

  prove every spot: Spot { (line.side(spot) < 0) == is_behind(spot, posts, direction) } by {
    right_side_is_behind(spot, line, posts, direction)
  }

  prove every move: Segment { share_a_point(move, line) == share_a_point(move, posts) } by {
    either_way_round(move, line, posts)
  }
}

proof fn either_way_round(move: Segment, one: Segment, other: Segment) {
  require one == other or one == Segment { from: other.to, to: other.from }
  claim if share_a_point(move, one) { share_a_point(move, other) }

  if one == other { return }
  prove every shares: Shares {
    if meet_at(move, one, shares) { share_a_point(move, other) }
  } by {
    prove meet_at(move, other, Shares { ..shares, second: shares.whole - shares.second })
  }
}

proof fn right_side_is_behind(spot: Spot, line: Segment, posts: Segment, direction: Direction) {
  require line == posts or line == Segment { from: posts.to, to: posts.from }
  require leads_leftward(line, direction)
  claim (line.side(spot) < 0) == is_behind(spot, posts, direction)

  Segment { from, to } = posts
  prove every along: Along {
    if leads_to_line(spot, direction, posts, along) { line.side(spot) < 0 }
  } by {
    ahead_of_right_side(spot, line, posts, direction, along)
  }

  // This is the point of the line that's level with the spot, or straight above or below it.
  (gone, span) = if direction is :right | :left {
    (spot.y - from.y, to.y - from.y)
  } else {
    (spot.x - from.x, to.x - from.x)
  }

  level = if span > 0 {
    Along { share: gone, whole: span }
  } else {
    Along { share: -gone, whole: -span }
  }

  prove if line.side(spot) < 0 { leads_to_line(spot, direction, posts, level) } by {
    cases direction
  }
}

proof fn ahead_of_right_side(
  spot: Spot,
  line: Segment,
  posts: Segment,
  direction: Direction,
  along: Along,
) {
  require line == posts or line == Segment { from: posts.to, to: posts.from }
  require leads_leftward(line, direction) and leads_to_line(spot, direction, posts, along)
  claim line.side(spot) < 0

  Along { share, whole } = along
  rightward = posts.from.x * (whole - share) + posts.to.x * share - spot.x * whole
  upward = posts.from.y * (whole - share) + posts.to.y * share - spot.y * whole
  (across, up) = (line.to.x - line.from.x, line.to.y - line.from.y)

  // The line's own point has side 0, so the spot's side comes from the step between them.
  prove line.side(spot) * whole == up * rightward - across * upward
  is_negative(line.side(spot), whole, up, rightward, across, upward)
}

proof fn is_negative(side: Int, whole: Int, up: Int, rightward: Int, across: Int, upward: Int) {
  require whole > 0 and side * whole == up * rightward - across * upward
  require (upward == 0 and (up < 0 < rightward or rightward < 0 < up))
    or (rightward == 0 and ((across > 0 and upward > 0) or (across < 0 and upward < 0)))
  claim side < 0
}
