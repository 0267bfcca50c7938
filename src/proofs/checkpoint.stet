// Why the ratios in `comes_first` say which line a move meets first.
part of checkpoint

spec fn has_lower_ratio(move: Segment, a: Checkpoint, b: Checkpoint) -> Bool {
  -a.line.side(move.from) * b.line.side(move.to) < -b.line.side(move.from) * a.line.side(move.to)
}

proof fn ratios_give_the_order(move: Segment, a: Checkpoint, b: Checkpoint) {
  require crosses(move, a) and crosses(move, b)
  claim has_lower_ratio(move, a, b) == meets_in_order(move, a, b)

  prove every one: Shares {
    every two: Shares {
      if meet_at(move, a.line, one) and meet_at(move, b.line, two) {
        has_lower_ratio(move, a, b) == (one.first * two.whole < two.first * one.whole)
      }
    }
  } by {
    meeting_straddles(move, a.line, one)
    meeting_straddles(move, b.line, two)
    same_order(
      -a.line.side(move.from),
      a.line.side(move.to),
      one,
      -b.line.side(move.from),
      b.line.side(move.to),
      two,
    )
  }
}

proof fn same_order(
  behind_a: Int,
  beyond_a: Int,
  one: Shares,
  behind_b: Int,
  beyond_b: Int,
  two: Shares,
) {
  require behind_a > 0, beyond_a >= 0, one.whole > 0, behind_b > 0, beyond_b >= 0, two.whole > 0
  require behind_a * (one.whole - one.first) == beyond_a * one.first
  require behind_b * (two.whole - two.first) == beyond_b * two.first
  claim (behind_a * beyond_b < behind_b * beyond_a)
    == (one.first * two.whole < two.first * one.whole)
}
