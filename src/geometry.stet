// Exact geometry on line segments. It uses only whole numbers, so a move that grazes a corner is
// never mistaken for one that misses it.
part proofs/geometry

// A distance in hundredths of a square, since a hand-drawn wall needn't keep to the grid. The range
// keeps a cross product within an Int.
pub type Hundredths = Int where -100_000_000 <= it <= 100_000_000

pub data Spot { x: Hundredths, y: Hundredths }

// A segment includes both of its ends, which may be the same spot.
pub data Segment { from: Spot, to: Spot }

// An upright rectangle, in hundredths of a square. It includes its edges.
pub data Area { left: Int, right: Int, bottom: Int, top: Int }

// How far along each of two segments to go: `first / whole` of one, and `second / whole` of the
// other. If segments with whole-number ends meet, they meet at such fractions.
pub spec data Shares { first: Int, second: Int, whole: Int }

pub spec fn meet_at(a: Segment, b: Segment, shares: Shares) -> Bool {
  Shares { first, second, whole } = shares
  whole > 0
    and 0 <= first <= whole
    and 0 <= second <= whole
    and a.from.x * (whole - first) + a.to.x * first == b.from.x * (whole - second) + b.to.x * second
    and a.from.y * (whole - first) + a.to.y * first == b.from.y * (whole - second) + b.to.y * second
}

pub spec fn share_a_point(a: Segment, b: Segment) -> Bool {
  any shares: Shares { meet_at(a, b, shares) }
}

// Positive if the spot is to the left of the line through this segment, looking along it, negative
// if it's to the right, and 0 if it's on that line. Its size is in proportion to the distance.
pub fn Segment.side(self, spot: Spot) -> Int {
  (@to.x - @from.x) * (spot.y - @from.y) - (@to.y - @from.y) * (spot.x - @from.x)
}

pub fn touches(a: Segment, b: Segment) -> Bool {
  claim result == share_a_point(a, b)

  proof meeting_is_found(a, b)
  proof only_a_meeting_is_found(a, b)
  boxes_overlap(a, b) and straddles(a, b) and straddles(b, a)
}

fn boxes_overlap(a: Segment, b: Segment) -> Bool { a.bounds().overlaps(b.bounds()) }

pub fn Segment.bounds(self) -> Area {
  Area {
    left: min(@from.x, @to.x),
    right: max(@from.x, @to.x),
    bottom: min(@from.y, @to.y),
    top: max(@from.y, @to.y),
  }
}

pub fn Area.overlaps(self, other: Area) -> Bool {
  @left <= other.right and other.left <= @right and @bottom <= other.top and other.bottom <= @top
}

pub spec fn Area.has(self, spot: Spot) -> Bool {
  @left <= spot.x <= @right and @bottom <= spot.y <= @top
}

// Whether `segment` reaches the endless line through `line`.
fn straddles(segment: Segment, line: Segment) -> Bool {
  (from, to) = (line.side(segment.from), line.side(segment.to))
  min(from, to) <= 0 <= max(from, to)
}
