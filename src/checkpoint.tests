import ./geometry { Hundredths }
import ./helpers { segment }

// An upright line from y = 0 to y = 4, to be crossed going right.
fn gate(x: Hundredths) -> Checkpoint { Checkpoint { line: segment(x, 4, x, 0) } }

test "a checkpoint counts only in its direction" {
  expect passed_after([gate(5)], 0, segment(4, 2, 6, 2)) == 1
  expect passed_after([gate(5)], 0, segment(6, 2, 4, 2)) == 0
}

test "landing on the line counts, and setting off from it or running along it doesn't" {
  expect passed_after([gate(5)], 0, segment(4, 2, 5, 2)) == 1
  expect passed_after([gate(5)], 0, segment(5, 2, 6, 2)) == 0
  expect passed_after([gate(5)], 0, segment(5, 1, 5, 3)) == 0
}

test "a move may go through a post, but not outside it" {
  expect passed_after([gate(5)], 0, segment(4, 3, 6, 5)) == 1
  expect passed_after([gate(5)], 0, segment(4, 4, 6, 5)) == 0
}

test "one move counts several checkpoints, as far as it meets them in order" {
  move = segment(0, 2, 9, 2)
  expect passed_after([gate(2), gate(4), gate(9)], 0, move) == 3
  expect passed_after([gate(2), gate(6), gate(4)], 0, move) == 2
  expect passed_after([gate(6), gate(2), gate(8)], 0, move) == 1
  expect passed_after([gate(6), gate(2), gate(8)], 1, move) == 3
  expect passed_after([gate(20), gate(2)], 0, move) == 0
}

test "of two checkpoints that are reached at the same instant, only the first counts" {
  expect passed_after([gate(5), gate(5)], 0, segment(4, 2, 6, 2)) == 1
  slanted = Checkpoint { line: segment(3, 4, 7, 0) }
  expect passed_after([gate(5), slanted], 0, segment(4, 2, 6, 2)) == 1
  expect passed_after([gate(5), slanted], 0, segment(4, 1, 6, 1)) == 2
}

test "the order is exact on the largest paper" {
  far = 100_000_000
  first = Checkpoint { line: segment(0, far, 0, -far) }
  second = Checkpoint { line: segment(0, far, 1, -far) }
  move = segment(-far, far - 1, far, far - 1)
  expect passed_after([first, second], 0, move) == 2
  expect passed_after([second, first], 0, move) == 1
}

test "a checkpoint can't face along its own line" {
  expect Checkpoint.facing(segment(5, 0, 5, 4), each(:up, :down)) == none
  expect Checkpoint.facing(segment(0, 5, 4, 5), each(:right, :left)) == none
  expect Checkpoint.facing(segment(5, 0, 5, 4), :right) == gate(5)
}

test "a slanted checkpoint counts any move from behind it, even one that heads the other way" {
  slanted = Checkpoint.facing(segment(0, 0, 8, 2), :right) else panic("right leads across it")
  expect passed_after([slanted], 0, segment(5, 3, 4, 0)) == 1
  expect passed_after([slanted], 0, segment(4, 0, 5, 3)) == 0
}
