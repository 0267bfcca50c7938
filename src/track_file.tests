import ./checkpoint { passed_after }
import ./geometry { Spot }
import ./helpers { complaint }

const header = "paper 20,10\nlimit 3\nstart 1,1\n"
const finish = "checkpoint 5,0 5,4 right\n"

fn track_complaint(file: Str) -> Text { complaint(parse, file) }

test "reads every kind of line, in any order" {
  track =
    parse("\u{feff}# A comment\r\nwall 8,4 9.5,4  # and another\r\n\r\n\t9,-6.25\n{finish}{header}")
  expect track.top_right == Point { x: 20, y: 10 } and track.speed_limit == 3
  expect track.start == Point { x: 1, y: 1 }
  corners = [Spot { x: 800, y: 400 }, Spot { x: 950, y: 400 }, Spot { x: 900, y: -625 }]
  expect track.walls.size == 1 and track.walls[0].edges == Wall.around(corners).edges
  expect track.checkpoints.size == 1
}

test "a beside line may be anywhere, and may repeat a place or the start" {
  line = "beside 1,2 1,1\n  1,2 20,10\n"
  track = parse(each("{line}{header}{finish}", "{header}{finish}{line}"))
  expect track.beside.map(place => "{place}") == ["1,2", "1,1", "1,2", "20,10"]
  expect parse("{header}{finish}").beside.is_empty()
}

test "a mistake in a beside line is reported, with any point that it's about" {
  (lines, message) = each(
    ("beside", "5: beside needs at least one point"),
    ("beside 1,2\nbeside 1,3", "6: there's already a beside line"),
    ("beside 1,2\nbeside", "6: there's already a beside line"),
    ("beside 1,2\n  1,-1", "6: the place 1,-1 is off the paper"),
    ("beside 1,2 21,1", "5: the place 21,1 is off the paper"),
    ("beside 1,2 1,4\nwall 0,4 8,4", "5: the place 1,4 is on a wall"),
    ("beside 1,1000001", "5: 1,1000001 is beyond 1,000,000 squares"),
    ("beside 1,2.5", `5: expected two whole numbers such as 3,4, but found "1,2.5"`),
  )
  expect track_complaint("{header}{finish}{lines}") == message
}

test "a checkpoint faces its direction, whichever post comes first" {
  (way, from, to) = each(
    ("right", Point { x: 4, y: 5 }, Point { x: 6, y: 5 }),
    ("left", Point { x: 6, y: 5 }, Point { x: 4, y: 5 }),
    ("up", Point { x: 5, y: 4 }, Point { x: 5, y: 6 }),
    ("down", Point { x: 5, y: 6 }, Point { x: 5, y: 4 }),
  )
  posts = each("3,3 7,7", "7,7 3,3", "3,7 7,3", "7,3 3,7")
  track = parse("{header}checkpoint {posts} {way}")
  expect passed_after(track.checkpoints, 0, path(from, to)) == 1
  expect passed_after(track.checkpoints, 0, path(to, from)) == 0
}

test "the message for an unknown kind of line lists every kind that there is" {
  words = track_complaint("pepper 9,9").words().map(word => "{word.trim_suffix(",")}")
  expect words.has(each(Keyword.all).name)
}

test track_complaint {
  ""                                         => "0: there's no paper line"
  "paper 9,9\nstart 1,1"                     => "0: there's no limit line"
  "paper 9,9\nlimit 1"                       => "0: there's no start line"
  header                                     => "0: there's no checkpoint line"
  " paper 9,9"                               => "1: an indented line needs a line above it to continue"
  "pepper 9,9"                               => `1: expected paper, limit, start, beside, wall or checkpoint, but found "pepper"`
  "paper 9, 9"                               => "1: paper takes one value, with no spaces in it"
  "paper 0,9"                                => "1: the paper has to be at least one square each way"
  "paper 9,1000001"                          => "1: 9,1000001 is beyond 1,000,000 squares"
  "paper 9,9\nlimit 0"                       => "2: the speed limit has to be a whole number, and at least 1"
  "paper 9,9\nlimit 1\nstart 1.5,1"          => `3: expected two whole numbers such as 3,4, but found "1.5,1"`
  "paper 9,9\nlimit 1\nstart 1,10\n{finish}" => "3: the start is off the paper"
  "{header}limit 4"                          => "4: there's already a limit line"
  "{header}{finish}wall 0,0 2,2"             => "3: the start is on a wall"
  "wall 1,1"                                 => "1: a wall needs at least two corners"
  "wall 1,1 -1000000.01,1"                   => "1: -1000000.01,1 is beyond 1,000,000 squares"
  "wall 1,1\n  2,2.125"                      => `2: expected a place such as 3,4.25, with at most two decimals, but found "2,2.125"`
  "checkpoint 5,0 5,4"                       => "1: a checkpoint needs two posts and a direction, as in 5,0 5,4 right"
  "checkpoint 5,0 5,0 up"                    => "1: a checkpoint's posts have to be in different places"
  "checkpoint 5,0 5,4 east"                  => `1: expected right, left, up or down, but found "east"`
  "checkpoint 5,0 5,4 up"                    => "1: going up runs along this checkpoint, and not across it"
}
