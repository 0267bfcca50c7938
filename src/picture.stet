// Draws a track as an SVG picture. Its unit is a hundredth of a square. SVG's y grows downward, so
// each y is negated.
import markup
import ./checkpoint { Checkpoint }
import ./class { Student }
import ./coaching { Coaching, Loss, Misstep }
import ./geometry { Area, Hundredths, Segment, Spot }
import ./marking { Replay }
import ./track { Counter, Point, Track, Wall, path }

const units_per_square = 100
const half_square = units_per_square / 2
const units_per_pixel = 5
const margin = 150
const line_height = 100
const caption_size = 65
const label_size = 50

// How far a label's baseline is below its center.
const baseline_drop = 18

// Where the numbers along the bottom of the paper, and those up its side, are centered.
const bottom_numbers_y = -60
const side_numbers_x = -65

// The least width of the picture, which leaves room for the captions under a narrow track.
const min_width = 3600

// The paper, the walls and the numbers.
const white = "#ffffff"
const black = "#000000"
const charcoal = "#263238"
const slate = "#607d8b"
const pale_gray = "#e0e5e8"
const pale_blue = "#b3cde0"

// The captions call these by name, apart from amber, which is for the dashed lines.
const blue = "#1565c0"
const green = "#2e7d32"
const orange = "#ffb74d"
const purple = "#8e24aa"
const yellow = "#fff176"
const red = "#d50000"
const amber = "#ff8f00"

// The room that a character gets at a caption's size. The reader's font isn't known, so these allow
// for a wide one.
const small_char_width = 42
const wide_small_char_width = 65
const other_ascii_width = 70
const non_ascii_width = 130

// Draws the track, a run on it, and a disk wherever one of the `braking` counters is.
pub fn draw(track: Track, run: [Counter], braking: [Counter], captions: [Text]) -> Text {
  fastest = trail(:fastest_run, spots_of(run), also: " {square_around(run[0].at.spot())}")
  sheet(track, "{fastest}{braking_disks(braking, run)}", captions, grows_for_captions: false)
}

// Draws the track, a student's moves and the coaching on them.
pub fn draw_student(track: Track, student: Student, captions: [Text]) -> Text {
  began = student.place() else track.start
  coaching = student.coaching?.value else Coaching {}
  var drawing: Html = """
    <path d="{square_around(began.spot())}" fill="none" stroke="{charcoal}" stroke-width="8"/>

    """

  // These often overlap. So each line is thinner than the last, and a cross is wider than a disk.
  if coaching.best_finish is some(best) { drawing.add(trail(:best_finish, spots_of(best.way))) }
  if student.replay is some(replay) { drawing.add(trail(:student, student_spots(track, replay))) }
  for loss in coaching.losses { drawing.add(better_line(loss.step)) }
  if coaching.spoiler?.step is some(step) {
    drawing.add(better_line(step))
    drawing.add(cross(end_on_paper(track, step.from.at, step.to)))
  }

  drawing.add("{loss_disks(coaching.losses)}")

  // A caption has the student's name, which may be long.
  sheet(track, drawing, captions, grows_for_captions: true)
}

// The track, with a drawing on it and captions below it.
fn sheet(track: Track, drawing: Html, captions: [Text], grows_for_captions: Bool) -> Text {
  labels = checkpoint_labels(track)
  Frame { left, top, width, height } = frame_for(track, labels, captions, grows_for_captions)
  picture: Html = """
    <svg xmlns="http://www.w3.org/2000/svg" viewBox="{left} {top} {width} {height}"
      width="{width / units_per_pixel}" height="{height / units_per_pixel}" font-family="sans-serif"
      font-size="{label_size}" text-anchor="middle" stroke-linejoin="round" stroke-linecap="round">
    <rect x="{left}" y="{top}" width="{width}" height="{height}" fill="{white}"/>
    <clipPath id="paper"><path d="{paper_outline(track)}"/></clipPath>
    <g clip-path="url(#paper)">
    {track.walls.map(wall => shading(track, wall))}{grid(track)}{track.walls.map(outline)}</g>
    {axes(track)}{checkpoint_lines(track)}{drawing}
    <g stroke="{white}" stroke-width="14" paint-order="stroke">
    {labels.map(numbers => label(numbers.x, numbers.y, numbers.text, green))}</g>
    {caption_lines(captions)}</svg>

    """
  picture.xml()
}

// The edges of the whole picture, in SVG's coordinates.
type Frame { left: Int, top: Int, width: Int, height: Int }

// It holds the paper, its margins, every number and a line for each caption.
fn frame_for(
  track: Track,
  labels: [CheckpointLabel],
  captions: [Text],
  grows_for_captions: Bool,
) -> Frame {
  corner = track.top_right.spot()
  var left = min(-margin, side_numbers_x - reach("{track.top_right.y}"))
  var right = max(corner.x + margin, min_width - margin)
  for numbers in labels {
    left = min(left, numbers.x - reach(numbers.text))
    right = max(right, numbers.x + reach(numbers.text))
  }

  if grows_for_captions {
    for caption in captions { right = max(right, room_for(caption) + margin) }
  }

  height = corner.y + 2 * margin + captions.size * line_height
  Frame { left, top: -corner.y - margin, width: right - left, height }
}

// The width of text at a caption's size.
fn room_for(caption: Str) -> Int {
  caption.char_list().sum(char => match char {
    'm' | 'w' => wide_small_char_width
    'a'..='z' | '0'..='9' | ' ' | ',' | '.' => small_char_width
    ' '..='~' => other_ascii_width
    else => non_ascii_width
  })
}

// How far a label may reach on each side of its center, rounded up to a whole pixel.
fn reach(text: Str) -> Int {
  (room_for(text) * label_size / caption_size / 2).round_up(units_per_pixel)
}

fn caption_lines(captions: [Text]) -> List<Html> {
  List.filled_by(captions.size, index => {
    y = margin + line_height / 2 + index * line_height
    """
      <text x="0" y="{y}" font-size="{caption_size}" text-anchor="start">{captions[index]}</text>

      """
  })
}

fn coordinates(spot: Spot) -> Text { "{spot.x},{-spot.y}" }

fn paper_outline(track: Track) -> Text {
  corner = track.top_right.spot()
  "M0,0 L{corner.x},0 L{coordinates(corner)} L0,{-corner.y} Z"
}

fn wall_outline(wall: Wall) -> Text {
  "M{wall.edges.map(edge => coordinates(edge.from)).join(" L")} Z"
}

fn outline(wall: Wall) -> Html {
  """
    <path d="{wall_outline(wall)}" fill="none" stroke="{charcoal}" stroke-width="10"/>

    """
}

// Shades the side of a wall that the start isn't on.
fn shading(track: Track, wall: Wall) -> Html {
  var shape = wall_outline(wall)
  if encloses(wall, track.start.spot()) { shape.add(" {paper_outline(track)}") }
  """
    <path d="{shape}" fill="{pale_gray}" fill-rule="evenodd"/>

    """
}

// A ray from a spot inside a polygon crosses an odd number of its edges. This ray goes right.
fn encloses(wall: Wall, spot: Spot) -> Bool {
  crossings = wall.edges.count(edge => {
    (edge.from.y <= spot.y < edge.to.y and edge.side(spot) > 0)
      or (edge.to.y <= spot.y < edge.from.y and edge.side(spot) < 0)
  })

  crossings % 2 == 1
}

fn grid(track: Track) -> Html {
  corner = track.top_right.spot()
  var lines = ""
  for x in 0..=corner.x by units_per_square { lines.add("M{x},0 L{x},{-corner.y} ") }
  for y in 0..=corner.y by units_per_square { lines.add("M0,{-y} L{corner.x},{-y} ") }
  """
    <path d="{lines}" fill="none" stroke="{pale_blue}" stroke-width="3"/>

    """
}

// The paper's edge, with a number at every fifth line.
fn axes(track: Track) -> Html {
  var html: Html = """
    <path d="{paper_outline(track)}" fill="none" stroke="{slate}" stroke-width="5"/>

    """
  for x in 0..=track.top_right.x by 5 {
    html.add(label(x * units_per_square, bottom_numbers_y, "{x}", slate))
  }

  for y in 0..=track.top_right.y by 5 {
    html.add(label(side_numbers_x, y * units_per_square, "{y}", slate))
  }

  html
}

// Text that's centered on a place in the track's own coordinates.
fn label(x: Int, y: Int, text: Str, color: Str) -> Html {
  """
    <text x="{x}" y="{baseline_drop - y}" fill="{color}">{text}</text>

    """
}

// Draws the part of each line that's on the paper, with an arrowhead at each end. A line that's
// used on several laps is drawn once.
fn checkpoint_lines(track: Track) -> List<Html> {
  Set.of(track.checkpoints).filter_map(checkpoint => {
    checkpoint_line(checkpoint.line, try part_inside(checkpoint.line, track.paper()))
  })
}

fn checkpoint_line(line: Segment, shown: Segment) -> Html {
  Segment { from, to } = shown
  """
    <path d="M{coordinates(from)} L{coordinates(to)}" stroke="{green}" stroke-width="10"/>
    <path d="{arrowhead(from, line)} {arrowhead(to, line)}" fill="{green}"/>

    """
}

// The numbers of the checkpoints that share a square, and that square's center.
type CheckpointLabel { x: Int, y: Int, text: Text }

// A checkpoint's number, or F for the finish, is in the square just behind the middle of its line.
// The center of a square is clear of the dots and the disks.
fn checkpoint_labels(track: Track) -> List<CheckpointLabel> {
  var in_square = Map<(Int, Int), List<Text>>()
  for index, checkpoint in track.checkpoints {
    Segment { from, to } = part_inside(checkpoint.line, track.paper()) else continue
    middle = Spot { x: (from.x + to.x) / 2, y: (from.y + to.y) / 2 }
    (x, y) = offset(middle, checkpoint.line, 0, -half_square)
    place = (square_center(x, track.top_right.x), square_center(y, track.top_right.y))
    number = if index == track.checkpoints.size - 1 { "F" } else { "{index + 1}" }
    in_square.get_or_insert(place, []).push(number)
  }

  in_square.map(((x, y), numbers) => CheckpointLabel { x, y, text: numbers.join(",") })
}

// The center of the nearest square, in a row or a column of this many.
fn square_center(position: Int, squares: Int) -> Int {
  (position / units_per_square).clamp(0, squares - 1) * units_per_square + half_square
}

// Returns the part of a line that's inside an area, to the nearest unit, or none if no part is.
fn part_inside(line: Segment, area: Area) -> Segment? {
  if not line.bounds().overlaps(area) { return none }

  // The part runs between these shares of the line's length.
  var first = 0.0, last = 1.0
  Segment { from, to } = line
  for (start, end, low, high) in [
    (from.x, to.x, area.left, area.right),
    (from.y, to.y, area.bottom, area.top),
  ] {
    if start == end { continue }
    (one, other) = (F64(low - start) / F64(end - start), F64(high - start) / F64(end - start))
    first = max(first, min(one, other))
    last = min(last, max(one, other))
  }

  if first > last { return none }
  Segment { from: spot_along(line, first), to: spot_along(line, last) }
}

fn spot_along(line: Segment, share: F64) -> Spot {
  Spot { x: between(line.from.x, line.to.x, share), y: between(line.from.y, line.to.y, share) }
}

fn between(start: Hundredths, end: Hundredths, share: F64) -> Hundredths {
  start + ((F64(end - start) * share).round().to_int() else panic("a share is from 0 to 1"))
}

fn arrowhead(post: Spot, line: Segment) -> Text {
  corners = [offset(post, line, -30, 0), offset(post, line, 0, 55), offset(post, line, 30, 0)]
  "M{corners.map(((x, y)) => "{x},{-y}").join(" L")} Z"
}

// Measures from a spot, in the direction of a line and then to its left.
fn offset(spot: Spot, line: Segment, along: Int, leftward: Int) -> (Int, Int) {
  (dx, dy) = (line.to.x - line.from.x, line.to.y - line.from.y)
  length = (dx * dx + dy * dy).isqrt()
  (spot.x + (dx * along - dy * leftward) / length, spot.y + (dy * along + dx * leftward) / length)
}

// A series of moves, with a dot for each turn. A student's is drawn over their best finish, so it's
// thinner.
table Trail   | class: Str? | color: Str | width: Int | dot_radius: Int {
  fastest_run | none        | blue       | 8          | 15
  student     | "student"   | purple     | 12         | 15
  best_finish | "best"      | blue       | 22         | 21
}

// `also` is more of the path, in the same pen.
fn trail(kind: Trail, spots: [Spot], also: Str = "") -> Html {
  (shape, color, width) = ("{line_through(spots)}{also}", kind.color, kind.width)

  // An optional attribute would leave its space behind when it's none.
  line: Html = if kind.class is some(class) {
    """
      <path class="{class}" d="{shape}" fill="none" stroke="{color}" stroke-width="{width}"/>
      """
  } else {
    """
      <path d="{shape}" fill="none" stroke="{color}" stroke-width="{width}"/>
      """
  }

  "{line}\n{dots(spots, kind.dot_radius, color)}"
}

fn spots_of(run: [Counter]) -> List<Spot> { run.map(counter => counter.at.spot()) }

fn line_through(spots: [Spot]) -> Text { "M{spots.map(coordinates).join(" L")}" }

fn square_around(spot: Spot) -> Text {
  (x, y) = (spot.x, -spot.y)
  "M{x - 40},{y - 40} L{x + 40},{y - 40} L{x + 40},{y + 40} L{x - 40},{y + 40} Z"
}

fn dots(spots: [Spot], radius: Int, color: Str) -> List<Html> {
  spots.map(spot => """
    <circle cx="{spot.x}" cy="{-spot.y}" r="{radius}" fill="{color}"/>

    """)
}

// Each disk shows the lowest speed at which braking is needed there. One that hides a dot of the
// run has a rim in the run's color.
fn braking_disks(braking: [Counter], run: [Counter]) -> List<Html> {
  var speeds = Map<Point, Int>()
  for counter in braking {
    edit lowest = speeds.get_or_insert(counter.at, counter.velocity.speed())
    lowest = min(lowest, counter.velocity.speed())
  }

  on_run = Set.of(run.map(counter => counter.at))
  speeds.map((point, speed) => disk(:braking, point, speed, if on_run.has(point) { 8 } else { 0 }))
}

table Disk | fill: Str | rim: Str {
  braking  | orange    | blue
  loss     | yellow    | purple
}

fn disk(kind: Disk, point: Point, number: Int, rim_width: Int) -> Html {
  spot = point.spot()
  """
    <circle class="{kind.name}" cx="{spot.x}" cy="{-spot.y}" r="38" fill="{kind.fill}"
      stroke="{kind.rim}" stroke-width="{rim_width}"/>
    {label(spot.x, spot.y, "{number}", black)}
    """
}

// A student's moves, through the finish or the first illegal one.
fn student_spots(track: Track, replay: Replay) -> List<Spot> {
  var spots = spots_of(replay.run)
  if replay.ending is :illegal(_, to) {
    spots.push(end_on_paper(track, replay.run[replay.run.size - 1].at, to))
  }

  spots
}

// Where a move ends, or else where it leaves the paper.
fn end_on_paper(track: Track, from: Point, to: Point) -> Spot {
  (part_inside(path(from, to), track.paper()) else panic("a move begins on the paper")).to
}

// A ring shows where the better move ends. If that's to stand still, there's no line to see, so the
// ring is large enough to show around a disk.
fn better_line(step: Misstep) -> Html {
  (from, to) = (step.from.at.spot(), step.better.at.spot())
  """
    <g fill="none" stroke="{amber}" stroke-width="8">
    <path class="better" d="{line_through([from, to])}" stroke-dasharray="16 20"/>
    <circle cx="{to.x}" cy="{-to.y}" r="{if from == to { 48 } else { 27 }}"/></g>

    """
}

fn cross(spot: Spot) -> Html {
  (x, y) = (spot.x, -spot.y)
  arms = "M{x - 42},{y - 42} L{x + 42},{y + 42} M{x - 42},{y + 42} L{x + 42},{y - 42}"
  """
    <path class="spoiled" d="{arms}" stroke="{red}" stroke-width="14"/>

    """
}

// Each disk shows the turns lost by all the moves that end there.
fn loss_disks(losses: [Loss]) -> List<Html> {
  var lost = Map<Point, Int>()
  for loss in losses { lost.get_or_insert(loss.step.to, 0) += loss.turns }
  lost.map((point, turns) => disk(:loss, point, turns, 5))
}
