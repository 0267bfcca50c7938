import ./track { Squares, SquaresPerTurn, Velocity }
import ./track_file

fn counter(x: Squares, y: Squares, speed: SquaresPerTurn) -> Counter {
  Counter { at: Point { x, y }, velocity: Velocity { x: speed, y: 0 }, passed: 0 }
}

fn ring() -> Track {
  track_file.parse("""
    paper 10,8
    limit 3
    start 2,4
    wall 1,1 9,1 9,7 1,7
    wall 4,4 5,3 6,4 5,5
    checkpoint 6,4 9,4 up
    checkpoint 1,4 4,4 down
    checkpoint 6,4 9,4 up
    """)
}

fn drawn(braking: [Counter]) -> Text { draw(ring(), [counter(2, 4, 0)], braking, ["a < b"]) }

test "the outside of the outer wall is shaded, and the inside of the island" {
  expect drawn([]).contains(`L100,-700 Z M0,0 L1000,0 L1000,-800 L0,-800 Z" fill="#e0e5e8"`)
  expect drawn([]).contains(`"M400,-400 L500,-300 L600,-400 L500,-500 Z" fill="#e0e5e8"`)
}

test "a checkpoint's arrows point its way, and it's named for each lap" {
  expect drawn([]).contains("M570,-400 L600,-455 L630,-400 Z")
  expect drawn([]).contains("M430,-400 L400,-345 L370,-400 Z")
  expect drawn([]).contains(">1,F</text>") and drawn([]).contains(">2</text>")
}

test "a braking place has one disk, with the lowest of its speeds" {
  picture = drawn([counter(7, 2, 3), counter(7, 2, 2), counter(7, 2, 3)])
  expect picture.count(`"braking"`) == 1 and picture.contains(`"braking" cx="700" cy="-200"`)
  expect picture.contains(`<text x="700" y="-182" fill="#000000">2</text>`)
}

expect drawn([]).contains(">a &lt; b</text>")
