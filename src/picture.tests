import ./helpers { counter }
import ./track_file

fn ring() -> Track {
  track_file.parse("""
    paper 10,8
    limit 3
    start 2,4
    wall 1,1 9,1 9,7 1,7
    wall 4,4 5,3 6,4 5,5
    checkpoint 6,4 9,4 up
    checkpoint 1,4 4,4 down
    checkpoint 6,4 9,4 up
    """)
}

fn unmarked() -> Student { Student { name: "Ada", replay: none } }

fn drawn(braking: [Counter]) -> Text { draw(ring(), [counter(2, 4, 0, 0)], braking, ["a < b"]) }

test "the outside of the outer wall is shaded, and the inside of the island" {
  expect drawn([]).contains(`L100,-700 Z M0,0 L1000,0 L1000,-800 L0,-800 Z" fill="#e0e5e8"`)
  expect drawn([]).contains(`"M400,-400 L500,-300 L600,-400 L500,-500 Z" fill="#e0e5e8"`)
}

test "a checkpoint's arrows point its way, and it's numbered for each lap" {
  expect drawn([]).contains("M570,-400 L600,-455 L630,-400 Z")
  expect drawn([]).contains("M430,-400 L400,-345 L370,-400 Z")
  expect drawn([]).contains(">1,F</text>") and drawn([]).contains(">2</text>")
}

test "a braking place has one disk, with the lowest of its speeds" {
  picture = drawn([counter(7, 2, 3, 0), counter(7, 2, 2, 0), counter(7, 2, 3, 0)])
  expect picture.count(`"braking"`) == 1 and picture.contains(`"braking" cx="700" cy="-200"`)
  expect picture.contains(`<text x="700" y="-182" fill="#000000">2</text>`)
}

expect drawn([]).contains(">a &lt; b</text>")

// Where a checkpoint's number is centered, on paper of 20 by 10 that has these lines.
fn number_spot(lines: Str, number: Str) -> (Int, Int) {
  track = track_file.parse("paper 20,10\nlimit 3\nstart 1,2\n{lines}")
  picture = draw(track, [track.starting_counter()], [], [])
  [tag] = picture.lines().filter(line => line.contains("#2e7d32") and line.contains(">{number}<"))
    else panic("the number should be drawn once")
  [x, baseline, ..] =
    tag.split('"').filter_map(part => part.to_int()) else panic("a number should have a place")
  (x, 18 - baseline)
}

test "the numbers on the two sides of a hairpin are each in their own lane" {
  hairpin = "wall 0,5 15,5\ncheckpoint 10,0 10,5 right\ncheckpoint 10,5 10,10 left"
  expect 0 < number_spot(hairpin, "1").1 < 500
  expect 500 < number_spot(hairpin, "F").1 < 1000
}

test "a number is on the paper, even if the posts are at its edges or beyond them" {
  (x, y) = number_spot("checkpoint {each("0,5 20,5 up", "10,-3 10,13 right")}", "F")
  expect 0 < x < 2000 and 0 < y < 1000
}

test "any checkpoint can be drawn, and is numbered if it meets the paper's edge" (
  far: Spot,
  x: u8,
) {
  line = Segment { from: far, to: Spot { x, y: 0 } }
  if line.from == line.to { return }  // A track's file can't have this.
  checkpoint = Checkpoint { line: each(line, Segment { from: line.to, to: line.from }) }
  picture = draw(Track { ..ring(), checkpoints: [checkpoint] }, [counter(2, 4, 0, 0)], [], [])
  expect picture.count(">F</text>") == 1
}

test "a student's picture is wide enough for a long name" {
  picture = draw_student(ring(), unmarked(), [each("W", "m", "山").repeat(200)])
  width = picture.split(' ').get(4)?.to_int() else panic("the viewBox should have a width")

  // None of these letters is wider than the font's size.
  expect width >= margin + 200 * 65
}

fn attribute(tag: Str, name: Str) -> Text {
  (tag.cut_text(" {name}=\"").1 else panic("the tag should have that attribute")).cut('"').0
}

// The numbers that aren't wholly inside the picture in DejaVu Sans, which is a wide font. At size
// 50, a digit is 32 across and 37 high, and a comma is 16 across and hangs down by 6.
fn cut_off(picture: Str) -> List<Text> {
  [left, top, width, height] = attribute(picture, "viewBox")
      .words()
      .filter_map(part => part.to_int())
    else panic("the viewBox should have four numbers")

  var found = List<Text>()
  for tag in picture.lines().filter(line => line.contains("<text ") and line.contains(" fill=")) {
    (some(x), some(y)) = (attribute(tag, "x").to_int(), attribute(tag, "y").to_int())
      else panic("a number should have a place")
    text = tag.trim_suffix("</text>").cut_last('>').1 else panic("the tag should end")
    half = 16 * text.size - 8 * text.count(",")
    if x - half < left or x + half > left + width or y - 37 < top or y + 6 > top + height {
      found.push(text)
    }
  }

  found
}

// A braking picture and a student's.
fn both_pictures(file: Str) -> List<Text> {
  track = track_file.parse(file)
  [draw(track, [track.starting_counter()], [], []), draw_student(track, unmarked(), [])]
}

test "the numbers for ten laps are inside the picture" {
  lap = "checkpoint 18,7 20,7 up\ncheckpoint 0,7 2,7 down\ncheckpoint 10,0 10,3 right\n"
  file = "paper 20,14\nlimit 4\nstart 10,1\nwall 2,3 18,3 18,11 2,11\n{lap.repeat(10)}"
  for picture in both_pictures(file) {
    expect picture.contains(">2,5,8,11,14,17,20,23,26,29<")
    expect cut_off(picture) == []
  }
}

type Side = Int where 1 <= it <= 60
type Laps = Int where 1 <= it <= 60

test "no number is cut off, on any paper and for any count of laps" (
  width: Side,
  height: Side,
  column: u8,
  laps: Laps,
) {
  lap = [0, column % width, width].map(x => "checkpoint {x},0 {x},{height} right\n").join("")
  for picture in both_pictures("paper {width},{height}\nlimit 1\nstart 0,0\n{lap.repeat(laps)}") {
    expect picture.count("F</text>") == 1
    expect cut_off(picture) == []
  }
}

test "no number is cut off on very long or very tall paper" {
  paper = each("100000,1", "1,100000")
  track = track_file.parse("paper {paper}\nlimit 1\nstart 0,0\ncheckpoint 1,0 1,1 right")
  expect cut_off(draw(track, [track.starting_counter()], [], [])) == []
}
