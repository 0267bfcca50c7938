import ./geometry { Spot }
import ./helpers { counter }
import ./track { Wall }
import ./track_file

fn lookahead(more: Str) -> Lookahead {
  Lookahead.new(track_file.parse("paper 30,30\nlimit 6\nstart 1,1\n{more}"))
}

const far_finish = "checkpoint 0,29 2,29 up\n"

test "stopping from speed 4 takes 6 squares" {
  var ahead = lookahead("{far_finish}wall 20,0 20,30")
  expect ahead.is_safe(counter(13, 9, 4, 0))
  expect not ahead.is_safe(counter(14, 9, 4, 0))
  expect ahead.safe_moves(counter(13, 9, 4, 0)).map(next => Int(next.velocity.x)) == [3, 3, 3]
  expect ahead.safe_moves(counter(14, 9, 4, 0)).is_empty()
}

test "steering can avoid a crash that braking can't" {
  var ahead = lookahead("{far_finish}wall 20,8 20,10")
  expect ahead.is_safe(counter(14, 9, 4, 0))
  expect not ahead.is_safe(counter(19, 9, 4, 0))
}

test "finishing avoids a crash, but only once the other checkpoints are passed" {
  var ahead = lookahead("{far_finish}checkpoint 18,0 18,30 right\nwall 20,0 20,30")
  expect ahead.is_safe(counter(14, 9, 4, 0, passed: 1))
  expect not ahead.is_safe(counter(14, 9, 4, 0))
}

test "a counter that can never stop is safe if it can circle forever" {
  // A ring that's so narrow that only these twenty moves, in order, get around it.
  var offsets = List<(Int, Int)>(), x = -2, y = -12
  var moves: List<(Int, Int)> = [(4, 0), (4, 1), (3, 2), (2, 3), (1, 4)]
  for _ in 0..4 {
    for (across, up) in moves {
      (x, y) = (x + across, y + up)
      offsets.push((x, y))
    }

    moves = moves.map(((across, up)) => (-up, across))
  }

  walls = [99, 101].map(scale => {
    Wall.around(offsets.map(offset => Spot {
      x: 1500 + offset.0 * scale,
      y: 1500 + offset.1 * scale,
    }))
  })

  var ahead = Lookahead.new(Track { ..lookahead(far_finish).track, walls })

  var racer = counter(17, 3, 4, 0)
  for _ in 0..20 {
    [only] = ahead.safe_moves(racer) else panic("there should be just one safe move")
    racer = only
  }

  expect racer == counter(17, 3, 4, 0)
}
