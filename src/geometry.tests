import ./helpers { segment }

test "segments touch if they cross, meet at an end or overlap" {
  expect touches(segment(0, 0, 4, 4), segment(0, 4, 4, 0))
  expect touches(segment(0, 0, 4, 4), segment(2, 2, 9, 0))
  expect touches(segment(0, 0, 4, 0), segment(3, 0, 9, 0))
  expect touches(segment(2, 2, 2, 2), segment(0, 0, 4, 4))
}

test "segments on one line, or side by side, needn't touch" {
  expect not touches(segment(0, 0, 4, 0), segment(5, 0, 9, 0))
  expect not touches(segment(0, 0, 4, 4), segment(1, 0, 5, 4))
  expect not touches(segment(2, 3, 2, 3), segment(0, 0, 4, 4))
}

test "the narrowest miss on the longest segment is still a miss" {
  far = 100_000_000
  diagonal = segment(-far, -far, far, far - 1)
  expect not touches(diagonal, segment(far - 1, far - 1, -far, far))
  expect touches(diagonal, segment(far - 1, far - 2, -far, far))
}
