// Why the three tests in `touches` pass just when two segments have a point in common.
part of geometry

proof fn meeting_is_found(a: Segment, b: Segment) {
  claim if share_a_point(a, b) { boxes_overlap(a, b) and straddles(a, b) and straddles(b, a) }

  prove every shares: Shares {
    if meet_at(a, b, shares) { boxes_overlap(a, b) and straddles(a, b) and straddles(b, a) }
  } by {
    Shares { first, second, whole } = shares
    blend_is_between(a.from.x, a.to.x, first, whole)
    blend_is_between(a.from.y, a.to.y, first, whole)
    blend_is_between(b.from.x, b.to.x, second, whole)
    blend_is_between(b.from.y, b.to.y, second, whole)
    meeting_straddles(a, b, shares)
    meeting_straddles(b, a, Shares { first: second, second: first, whole })
  }
}

proof fn blend_is_between(from: Int, to: Int, share: Int, whole: Int) {
  require 0 <= share <= whole
  claim min(from, to) * whole <= from * (whole - share) + to * share <= max(from, to) * whole
}

// The common point's side is 0, and it's a blend of the two ends' sides.
pub proof fn meeting_straddles(a: Segment, b: Segment, shares: Shares) {
  require meet_at(a, b, shares)
  claim b.side(a.from) * (shares.whole - shares.first) + b.side(a.to) * shares.first == 0
  claim straddles(a, b)

  Shares { first, second, whole } = shares
  blend_is_between(b.side(a.from), b.side(a.to), first, whole)
}

proof fn only_a_meeting_is_found(a: Segment, b: Segment) {
  claim if boxes_overlap(a, b) and straddles(a, b) and straddles(b, a) { share_a_point(a, b) }

  if not (boxes_overlap(a, b) and straddles(a, b) and straddles(b, a)) { return }
  (a_from, a_to, b_from, b_to) = (b.side(a.from), b.side(a.to), a.side(b.from), a.side(b.to))
  prove a_from - a_to == b_to - b_from
  if a_from > a_to {
    // The lines cross, and Cramer's rule says where.
    met(a, b, Shares { first: a_from, second: -b_from, whole: a_from - a_to })
  } else if a_from < a_to {
    met(a, b, Shares { first: -a_from, second: b_from, whole: a_to - a_from })
  } else if spans(a, b.from) {
    // From here on, all four ends are on one line, so one of them is on the other segment.
    (share, whole) = share_of(a, b.from)
    met(a, b, Shares { first: share, second: 0, whole })
  } else if spans(a, b.to) {
    (share, whole) = share_of(a, b.to)
    met(a, b, Shares { first: share, second: whole, whole })
  } else {
    prove spans(b, a.from)
    (share, whole) = share_of(b, a.from)
    met(a, b, Shares { first: 0, second: share, whole })
  }
}

proof fn met(a: Segment, b: Segment, shares: Shares) {
  require meet_at(a, b, shares)
  claim share_a_point(a, b)
}

// Whether a spot on the segment's line is between its ends.
spec fn spans(segment: Segment, spot: Spot) -> Bool {
  Segment { from, to } = segment
  if from.x != to.x { return min(from.x, to.x) <= spot.x <= max(from.x, to.x) }
  if from.y != to.y { return min(from.y, to.y) <= spot.y <= max(from.y, to.y) }
  spot == from
}

// How far along the segment such a spot is, as a share and a whole.
spec fn share_of(segment: Segment, spot: Spot) -> (Int, Int) {
  require segment.side(spot) == 0 and spans(segment, spot)
  claim 0 <= result.0 <= result.1 and result.1 > 0
  claim segment.from.x * (result.1 - result.0) + segment.to.x * result.0 == spot.x * result.1
  claim segment.from.y * (result.1 - result.0) + segment.to.y * result.0 == spot.y * result.1

  Segment { from, to } = segment
  if from.x < to.x { return (spot.x - from.x, to.x - from.x) }
  if from.x > to.x { return (from.x - spot.x, from.x - to.x) }
  if from.y < to.y { return (spot.y - from.y, to.y - from.y) }
  if from.y > to.y { return (from.y - spot.y, from.y - to.y) }
  (0, 1)
}
