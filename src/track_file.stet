// Reads a track from its file. README.md describes the format.
import ./checkpoint { Checkpoint, Direction, is_as_written }
import ./geometry { Segment }
import ./notation { Mistake, Statement, Word, statements }
import ./track { Point, Track, Wall, has_clear_places, is_clear, path }

type Keyword = paper | limit | start | beside | wall | checkpoint

// The words after each keyword that a file may have only once.
type Settings = Map<Keyword, List<Word>>

pub fn parse(file: Str) -> Track {
  claim if succeeds {
    statements(file) returns all
      and lists_walls(all, result.walls)
      and lists_checkpoints(all, result.checkpoints)
      and has_settings(all, result)
      and lists_beside(all, result.beside)
      and has_clear_places(result)
  }

  claim never panics

  lines = statements(file)
  var settings = Settings(), walls = List<Wall>(), checkpoints = List<Checkpoint>()
  for done, statement in lines {
    invariant every line in lines[..done] {
      match line.first.text {
        "paper" => settings.get(:paper) == line.rest
        "limit" => settings.get(:limit) == line.rest
        "start" => settings.get(:start) == line.rest
        "beside" => settings.get(:beside) == line.rest
        else => true
      }
    }

    invariant if settings.has(:beside) {
      any line in lines[..done] { line.first.text == "beside" }
    }

    first = statement.first
    keyword = Keyword.from_name(first.text) else fail first.mistake(
      "expected paper, limit, start, beside, wall or checkpoint, but found \"{first.text}\""
    )

    match keyword {
      :wall => walls.push(read_wall(statement))
      :checkpoint => checkpoints.push(read_checkpoint(statement))
      :paper | :limit | :start => {
        if statement.rest.size != 1 {
          fail first.mistake("{keyword} takes one value, with no spaces in it")
        }

        add_setting(edit settings, keyword, statement)
      }
      :beside => {
        add_setting(edit settings, keyword, statement)
        if statement.rest.is_empty() { fail first.mistake("beside needs at least one point") }
      }
    }
  }

  top_right = read_paper(only_word(settings, :paper))
  speed_limit = read_limit(only_word(settings, :limit))
  start_word = only_word(settings, :start)
  beside_words = settings.get(:beside) else []
  beside = beside_words.map(word => word.point())
  track = Track { top_right, speed_limit, start: start_word.point(), beside, walls, checkpoints }
  if track.checkpoints.is_empty() { fail missing(:checkpoint) }
  check_place(track, track.start, start_word, "the start")
  for index, word in beside_words {
    check_place(track, beside[index], word, "the place {word.text}")
  }

  track
}

fn add_setting(edit settings: Settings, keyword: Keyword, statement: Statement) {
  if settings.has(keyword) {
    fail statement.first.mistake("there's already a {keyword} line")
  }

  settings[keyword] = statement.rest
}

// The value of a setting that every track needs.
fn only_word(settings: Settings, keyword: Keyword) -> Word {
  some([word]) = settings.get(keyword) else fail missing(keyword)
  word
}

// Fails unless a counter can line up at the place that this word gives.
fn check_place(track: Track, place: Point, word: Word, name: Str) {
  claim if succeeds and track.speed_limit >= 0 { is_clear(track, place) }

  if not track.is_on_paper(place.x, place.y) { fail word.mistake("{name} is off the paper") }
  if track.touches_wall(path(place, place)) { fail word.mistake("{name} is on a wall") }
}

// These are the points of the beside line, and there are none if there's no such line.
spec fn lists_beside(lines: [Statement], beside: [Point]) -> Bool {
  (beside.is_empty() or any line in lines { line.first.text == "beside" }) and every line in lines {
    if line.first.text == "beside" {
      beside.size == line.rest.size
        and every index, word in line.rest { word.point() returns place and place == beside[index] }
    }
  }
}

// The paper, the speed limit and the start are what any line about them says.
spec fn has_settings(lines: [Statement], track: Track) -> Bool {
  every line in lines {
    every word in line.rest {
      match line.first.text {
        "paper" => word.point() returns corner and corner == track.top_right
        "limit" => word.text.to_int() == track.speed_limit
        "start" => word.point() returns start and start == track.start
        else => true
      }
    }
  }
}

fn missing(keyword: Keyword) -> Mistake {
  Mistake { line: none, message: "there's no {keyword} line" }
}

fn read_paper(word: Word) -> Point {
  size = word.point()
  if size.x < 1 or size.y < 1 {
    fail word.mistake("the paper has to be at least one square each way")
  }

  size
}

fn read_limit(word: Word) -> Int {
  if word.text.to_int() is some(limit) and limit >= 1 { return limit }
  fail word.mistake("the speed limit has to be a whole number, and at least 1")
}

// There's a wall for each wall line, and no other.
spec fn lists_walls(lines: [Statement], walls: [Wall]) -> Bool {
  written = lines.filter(line => line.first.text == "wall")
  walls.size == written.size and every index, wall in walls { joins(wall, written[index].rest) }
}

// The wall has an edge from each of these corners to the next, and from the last to the first.
spec fn joins(wall: Wall, corners: [Word]) -> Bool {
  opaque

  wall.edges.size == corners.size and every i, edge in wall.edges {
    corners[i].spot() returns from
      and edge.from == from
      and edge.to == wall.edges[if i == corners.size - 1 { 0 } else { i + 1 }].from
  }
}

fn read_wall(statement: Statement) -> Wall {
  claim if succeeds { joins(result, statement.rest) }

  corners = statement.rest.map(word => word.spot())
  if corners.size < 2 {
    fail statement.first.mistake("a wall needs at least two corners")
  }

  Wall.around(corners)
}

// There's a checkpoint for each checkpoint line, in the same order.
spec fn lists_checkpoints(lines: [Statement], checkpoints: [Checkpoint]) -> Bool {
  written = lines.filter(line => line.first.text == "checkpoint")
  checkpoints.size == written.size
    and every index, checkpoint in checkpoints { is_read_from(checkpoint, written[index].rest) }
}

// The words are two posts and the name of a direction, and the checkpoint is the one that they
// mean.
spec fn is_read_from(checkpoint: Checkpoint, words: [Word]) -> Bool {
  opaque

  words.size == 3
    and words[0].spot() returns from
    and words[1].spot() returns to
    and any direction: Direction {
      direction.name == words[2].text and is_as_written(checkpoint, Segment { from, to }, direction)
    }
}

fn read_checkpoint(statement: Statement) -> Checkpoint {
  claim if succeeds { is_read_from(result, statement.rest) }

  [one_post, other_post, way] = statement.rest else fail statement.first.mistake(
    "a checkpoint needs two posts and a direction, as in 5,0 5,4 right"
  )

  (from, to) = (one_post.spot(), other_post.spot())
  if from == to {
    fail other_post.mistake("a checkpoint's posts have to be in different places")
  }

  direction = Direction.from_name(way.text)
    else fail way.mistake("expected right, left, up or down, but found \"{way.text}\"")

  Checkpoint.facing(Segment { from, to }, direction)
    else fail way.mistake("going {direction} runs along this checkpoint, and not across it")
}
