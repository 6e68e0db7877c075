import test_tabs { BoundingBox, BrowserTab, css, open_tab, wait }
import ../fleet
import ../helpers { drawn_boats, lying, open_game, play, sail }
import ../rules/bay { Hold }
import ../rules/boat { Boat }
import ../rules/game { Game }
import ../rules/levels { levels }
import ../rules/stage { Stage }
import ../words
import ./helpers as picture {
  are_apart, drawn_hull, hull_radius, is_near, keel, read, squares_under,
}
import ./pose { Point, Pose }

with test_tabs

// Soumbédioune has a spit of sand, a rock and two neighbors.
fn open_soumbedioune() -> BrowserTab {
  tab = open_tab("/")
  sail(tab, "Soumbédioune, 0 of 3 stars")
  tab
}

test "the sand, the rock and the neighbors are drawn on the squares that the chart gives" {
  tab = open_soumbedioune()
  expect tab.attribute(css(".foam"), "d")
    == "M -4000 700"
      + " H 164 Q 200 700 200 664 V 636 Q 200 600 236 600"
      + " H 464 Q 500 600 500 636 V 664 Q 500 700 536 700 H 4000"
  expect tab.count(css(".rock[transform^='translate(550 550)']")) == 1
  for x in [650, 750] {
    expect tab.count(css(".neighbor[transform^='translate({x} 850)']")) == 1
  }
}

test "each ring is on its own end of its boat, and goes with her" {
  tab = open_soumbedioune()
  expect square_under(tab, "Jàmm's stern") == (4, 3) and square_under(tab, "Jàmm's bow") == (6, 3)

  // The first wave surges three, but the rock stops Jàmm after one, and she's dragged back two.
  play(tab, ["Gaïndé's stern"])
  expect square_under(tab, "Jàmm's stern") == (4, 2) and square_under(tab, "Jàmm's bow") == (6, 2)
}

fn square_under(tab: BrowserTab, end: Str) -> (Int, Int) {
  (board, ring) = (tab.bounding_box(css(".board")), tab.bounding_box(end))
  column = (ring.x - board.x) / board.width * 9.0
  row = (ring.y - board.y) / board.height * 11.0
  (column.round().to_int_clamped(-1, 9), row.round().to_int_clamped(-1, 11))
}

test "a swing that has no room is marked as blocked, and its boat gets no ghost" {
  tab = open_soumbedioune()
  tab.click("Teranga's bow")
  expect tab.count(css(".sweep.blocked")) == 1
    and tab.count(css(".ghost-boat[data-number='1']")) == 0
  tab.click("Jàmm's bow")
  expect tab.count(css(".sweep.blocked")) == 1
  tab.click("Gaïndé's stern")
  expect tab.count(css(".sweep")) == 1 and tab.count(css(".sweep.blocked")) == 0
  expect tab.count(css(".ghost-boat[data-number='3']")) == 1
}

test "the swing's arrow starts at the free end, and turns the way that it will" {
  tab = open_tab("/")
  tab.click("Teranga's stern")
  expect tab.attribute(css(".sweep > g"), "transform") == "translate(250 650) rotate(0) scale(1 1)"
  tab.click("Teranga's bow")
  expect tab.attribute(css(".sweep > g"), "transform")
    == "translate(450 650) rotate(180) scale(1 -1)"
}

// The picture as a chart. Each shape marks the squares that it's drawn over.
fn drawn_chart(tab: BrowserTab) -> Text {
  var marks = List.filled(11, List.filled(9, u8('~')))
  sand = picture.trace_path(read(tab, ".sand", "d"))
  for row in 0..11 {
    for column in 0..9 {
      (x, y) = (column * 100 + 50, row * 100 + 50)
      if picture.is_inside(Point { x: F64(x), y: F64(y) }, sand) { marks[row][column] = '.' }
    }
  }

  for row in 0..11 {
    for column in 0..9 {
      here = "[transform^='translate({column * 100 + 50} {row * 100 + 50})']"
      if tab.count(css(".rock{here}")) > 0 { marks[row][column] = '#' }
      if tab.count(css(".neighbor{here}")) > 0 {
        for (x, y) in squares_under(drawn_hull(tab, ".neighbor{here}")) { marks[y][x] = '=' }
      }
    }
  }

  for i in 0..tab.count(css(".pirogue")) {
    boat = ".pirogue[data-number='{i + 1}']"
    hull = drawn_hull(tab, boat)
    for (x, y) in squares_under(hull) { marks[y][x] = 'a' + u8(i) }

    // The foredeck's fifth and sixth numbers are its tip.
    deck = picture.numbers_in(read(tab, "{boat} .foredeck", "d"))
    tip = picture.placed(Point { x: deck[4], y: deck[5] }, read(tab, boat, "transform"))
    (bow_column, bow_row) = picture.square_at(tip)
    marks[bow_row][bow_column] = 'A' + u8(i)
    marks[10][column_of_place(tab, i)] = '1' + u8(i)
  }

  marks.map(line => line.utf8_lossy()).join("\n")
}

// A boat's place is the one that's painted in her color.
fn place_of(tab: BrowserTab, boat: Int) -> Text {
  color = read(tab, ".pirogue[data-number='{boat + 1}'] .planking", "fill")
  ".place:has(.strip[fill='{color}'])"
}

fn column_of_place(tab: BrowserTab, boat: Int) -> Int {
  (picture.numbers_in(read(tab, place_of(tab, boat), "transform"))[0] / 100.0).to_int_clamped(-1, 9)
}

test "each beach's picture, read back a square at a time, is its chart" {
  level = levels[each(0..12)]
  expect drawn_chart(open_game(level.name)) == level.chart
}

test "each place has its boat's name and number, and covers just the dry squares of its column" {
  level = levels[each(0..12)]
  tab = open_game(level.name)
  for boat in 0..tab.count(css(".pirogue")) {
    place = place_of(tab, boat)
    expect tab.texts(css("{place} text")) == [fleet.name(boat), "{boat + 1}"]
    expect tab.texts(css(".pirogue[data-number='{boat + 1}'] text")) == ["{boat + 1}"]

    column = column_of_place(tab, boat)
    first_dry_row =
      level.chart.lines().find_where(line => line[column] == '.') else panic("no sand")
    top = read(tab, "{place} .strip", "y").to_int() else panic("the strip has no top")
    height = read(tab, "{place} .strip", "height").to_int() else panic("the strip has no height")
    expect top / 100 == first_dry_row and (top + height) / 100 == 10
  }
}

test "a hull of each length keeps within the radius that the tests of movement allow it" {
  // Djiffer has boats of three squares and four, and Kafountine has one of two.
  (beach, number, length) = each(("Djiffer", 1, 3), ("Djiffer", 2, 4), ("Kafountine", 2, 2))
  tab = open_game(beach)
  boat = ".pirogue[data-number='{number}']"
  [x, y, width, height] = ["x", "y", "width", "height"].map(
    name => picture.numbers_in(read(tab, "{boat} .motor", name))[0]
  ) else panic("no motor")
  motor = [Point { x, y }, Point { x: x + width, y: y + height }, Point { x, y: y + height }]
  for point in picture.trace_path(read(tab, "{boat} .planking", "d")) + motor {
    nearest = Point { x: point.x.clamp(0.0, F64(length - 1) * 100.0), y: 0.0 }
    expect picture.distance(point, nearest) <= hull_radius
  }
}

test "halfway through a swing about her bow, a boat lies at 45 degrees with her bow on the rope" {
  tab = open_tab("/")
  tab.click("Teranga's bow")
  tab.click("Let the wave come")
  wait(475ms)
  expect drawn_boats(tab) == ["translate(308.6 791.4) rotate(-45.0)", lying(6, 1, 90)]
}

fn drawn_keels(tab: BrowserTab, boats: [Boat]) -> List<List<Point>> {
  var keels = List<List<Point>>()
  for i, transform in drawn_boats(tab) {
    [x, y, degrees] = picture.numbers_in(transform) else panic("the transform can't be read")
    keels.push(keel(Pose { stern: Point { x, y }, degrees }, boats[i].length))
  }

  keels
}

// Watches the page play the next wave, 40 times a second.
fn watch_wave(tab: BrowserTab, edit game: Game, hold: Hold) {
  boats = copy game.bay().boats
  expect game.play(hold)
  square = boats[hold.boat].end(hold.end)
  pivot = Point { x: F64(square.column * 100 + 50), y: F64(square.row * 100 + 50) }

  var before = drawn_keels(tab, boats)
  tab.click(words.hold(hold))
  tab.click("Let the wave come")

  // The surf has a line for each square of the wave's strength.
  expect tab.count(css(".surf .lip, .surf .streak"))
    == game.puzzle.tide[game.waves_used() - 1].strength
  for _ in 0..80 {
    keels = drawn_keels(tab, boats)
    for i, one in keels {
      expect is_near(one, before[i], 35.0)
      expect keels[..i].all(other => are_apart(one, other))
    }

    // A transform is rounded to a tenth of a degree, which is a third of a unit at the far end.
    held = keels[hold.boat]
    expect picture.distance(held[if hold.end == :stern { 0 } else { held.size - 1 }], pivot) < 0.4
    if tab.count(css(".surf")) > 0 {
      expect tab.count(css(".knot[cx='{pivot.x}'][cy='{pivot.y}']")) == 1
      expect picture.numbers_in(read(tab, ".line .rope", "d"))[2..] == [pivot.x, pivot.y]
    }

    before = keels
    wait(25ms)
  }

  expect tab.count(css(".surf")) == 0
  for i, boat in game.bay().boats {
    expect is_near(before[i], keel(pose.at_rest(boat), boat.length), 0.001)
  }
}

test "on the page, no frame of a wave has a jump, a collision or a held end that has moved" {
  set_time_limit(120s)
  tab = open_game("Fass Boye")
  var game = Game(Stage.beach(10).puzzle())

  // The longest boat has no room, and tugs at the rope. Then Teranga swings on each end.
  holds = [
    Hold { boat: 2, end: :stern },
    Hold { boat: 0, end: :bow },
    Hold { boat: 0, end: :stern },
  ]
  for hold in holds { watch_wave(tab, edit game, hold) }
  expect game.passages.map(passage => passage.swung != passage.before) == [false, true, true]
}

test "the grid's lines are the edges of the squares" {
  tab = open_tab("/")
  down = List.filled_by(10, column => "M {column * 100} 0 V 1100 ")
  across = List.filled_by(12, row => "M 0 {row * 100} H 900 ")
  expect read(tab, each(".sea-grid", ".sand-grid"), "d") == (down + across).join("")
}

test "in the browser, each hull fills the squares that she lies on, and so do the rocks" {
  tab = open_game("Fass Boye")
  tab.set_reduced_motion(true)
  if each(true, false) { tab.resize(375, 740) }
  board = tab.bounding_box(css(".board"))
  for i, boat in Stage.beach(10).puzzle().start.boats {
    area = boat.area()
    expect squares_of(tab.bounding_box(css(".pirogue[data-number='{i + 1}'] .planking")), board)
      == ((area.left, area.top), (area.right, area.bottom))
    expect squares_of(tab.bounding_box(css("{place_of(tab, i)} .strip")), board).1
      == (Int(boat.place), 10)
  }

  expect tab.bounding_boxes(css(".rock .basalt")).map(rock => squares_of(rock, board))
    == [((0, 5), (0, 5)), ((1, 5), (1, 5))]
}

// The squares under a box's top left and bottom right corners.
fn squares_of(box: BoundingBox, board: BoundingBox) -> ((Int, Int), (Int, Int)) {
  scale = 900.0 / board.width
  (left, top) = ((box.x - board.x) * scale, (box.y - board.y) * scale)
  (
    picture.square_at(Point { x: left, y: top }),
    picture.square_at(Point { x: left + box.width * scale, y: top + box.height * scale }),
  )
}

test "the block that a swing needs is as wide as the boat is long" {
  tab = open_game("Fass Boye")
  (end, block) = each(("Teranga's bow", "703 203 194 194"), ("Gaïndé's stern", "203 103 394 394"))
  tab.click(end)
  expect ["x", "y", "width", "height"].map(name => read(tab, ".sweep rect", name)).join(" ")
    == block
}

test "a ghost that grounds has a tick on her bow if she's home, and a warning if she isn't" {
  tab = open_tab("/")
  tab.click("Teranga's stern")
  expect read(tab, ".verdict", "transform") == "translate(250 850)"
  expect read(tab, ".verdict path", "d") == "M -10 1 l 7 7 l 13 -15"
  tab.click("Teranga's bow")
  expect read(tab, ".verdict", "transform") == "translate(450 650)"
  expect read(tab, ".verdict path", "d") == "M 0 -11 v 12 m 0 10 v 0.1"
}

test "a boat that's held or aground doesn't bob" {
  tab = open_tab("/")
  expect tab.count(css(".bobbing")) == 2
  tab.click("Teranga's stern")
  expect tab.count(css(".bobbing")) == 1 and tab.count(css("[data-number='2'] .bobbing")) == 1
  play(tab, ["Teranga's bow"])
  expect tab.count(css(".bobbing")) == 1 and tab.count(css("[data-number='2'] .bobbing")) == 1
}
