// The game's positions and moves, put into words.
import ./fleet
import ./rules/advice { Advice }
import ./rules/bay { Hold }
import ./rules/beach { Beach }
import ./rules/boat { Boat, Direction }
import ./rules/grid { Square }
import ./rules/sighting { Word }
import ./rules/wave { Passage, Wave }

pub fn hold(hold: Hold) -> Text { "{fleet.name(hold.boat)}'s {hold.end.name}" }

pub fn wave(wave: Wave) -> Text { "Strength {wave.strength}, leaning {wave.lean.name}" }

pub fn condition(beach: Beach, boat: Boat) -> Str {
  if beach.is_home(boat) { "Home" } else if beach.grounds(boat) { "Stranded" } else { "Afloat" }
}

// All that the picture shows of one boat, for someone who can't see it.
pub fn whereabouts(boat: Boat) -> Text {
  bow = boat.end(:bow)
  "{boat.length} squares long, with her bow in column {bow.column + 1}, row {bow.row + 1}, "
    + "pointing {pointing(boat.heading)}. Her place is column {boat.place + 1}."
}

table pointing(heading: Direction) -> Str {
  :shore => "to the beach"
  :sea   => "out to sea"
  :left  => "left"
  :right => "right"
}

// All that the picture shows of the beach, numbered as for the boats.
pub fn landmarks(beach: Beach) -> Text {
  var sentences = List<Text>()

  // Neighbors that take the same rows are told of together.
  var neighbors = Map<Text, List<Int>>()
  for area in beach.obstacles {
    (columns, rows) =
      (from_to(area.left, area.right), numbered("row", from_to(area.top, area.bottom)))
    if beach.is_dry(Square { column: area.left, row: area.top }) {
      neighbors.get_or_insert(rows, []).extend(columns)
    } else {
      sentences.push("There's a rock in {numbered("column", columns)}, {rows}.")
    }
  }

  for rows, columns in neighbors {
    sentences.push(
      if columns.size == 1 {
        "There's a neighbor in {numbered("column", columns)}, {rows}."
      } else {
        "There are neighbors in {numbered("column", columns)}, each in {rows}."
      }
    )
  }

  sentences.push(sand(beach.shoreline))
  sentences.join(" ")
}

fn sand(shoreline: [Int]) -> Text {
  var columns_at = Map<Int, List<Int>>()
  for column, row in shoreline { columns_at.get_or_insert(row, []).push(column) }
  parts = columns_at.map((row, columns) => "at row {row + 1} in {numbered("column", columns)}")
  "The sand begins {listed(parts)}."
}

fn from_to(first: Int, last: Int) -> List<Int> { List.filled_by(last - first + 1, i => first + i) }

// Columns or rows, counted from one, as in "row 6" or "columns 1, 2 and 6 to 9".
fn numbered(noun: Str, positions: [Int]) -> Text {
  var parts = List<Text>()
  for first in positions.sorted() {
    if positions.has(first - 1) { continue }
    var last = first
    while positions.has(last + 1) { last += 1 }
    if last - first >= 2 {
      parts.push("{first + 1} to {last + 1}")
    } else {
      for position in first..=last { parts.push("{position + 1}") }
    }
  }

  "{noun}{if positions.size == 1 { "" } else { "s" }} {listed(parts)}"
}

fn listed(parts: [Text]) -> Text {
  last = parts.size - 1
  if last == 0 { parts[0] } else { "{parts[..last].join(", ")} and {parts[last]}" }
}

// What a wave would do: first to the held boat, and then to any other that it would bring to the
// sand.
pub fn preview(passage: Passage) -> Text {
  var sentences: List<Text> = [swing(passage)]
  beach = passage.before.beach
  for number, boat in passage.after.boats {
    // A boat that ends where she began may still have been carried in and back.
    start = passage.before.boats[number]
    if boat == start and passage.surged.boats[number] == start { continue }
    name = fleet.name(number)
    if beach.is_home(boat) {
      sentences.push("{name} comes home.")
    } else if beach.grounds(boat) {
      sentences.push("{name} is stranded.")
    } else if beach.dry_squares(passage.surged.boats[number]) > 0 and number != passage.hold.boat {
      sentences.push("{name} touches the sand, but doesn't ground.")
    }
  }

  sentences.join(" ")
}

fn swing(passage: Passage) -> Text {
  boat = passage.before.boats[passage.hold.boat]
  if passage.before.beach.is_home(boat) { return "She's made fast, so the crew rests." }
  if passage.swung == passage.before { return "She has no room to swing, and stays put." }

  free_end = if passage.hold.end == :bow { "stern" } else { "bow" }
  way = if boat.is_broadside() { "toward the beach" } else { "to the {passage.wave.lean.name}" }
  "Her {free_end} swings {way}."
}

pub fn advice(given: Advice) -> Text {
  match given {
    :hold(_, waves) => "This way, you can finish in {waves.with_noun("more wave", "more waves")}."
    :go_back(waves) =>
      "They can't all be landed from here. Undo {waves.with_noun("wave", "waves")}."
  }
}

pub fn lookout(word: Word) -> Text {
  match word {
    :par_in_reach => "Par is still in reach."
    :par_gone(best, _) => "Par is gone. The best now is {best} waves."
    :lost(_) => "They can't all be landed from here."
  }
}
