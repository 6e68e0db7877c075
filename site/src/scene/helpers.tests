// Reads the picture back from the page's own shapes, without the code that drew them.
import test_tabs { BrowserTab, css }
import ../rules/grid { Area, Square }
import ./pose { Point, Pose }

// No part of a hull is further than this from the line between its two ends.
pub const hull_radius = 46.0

pub fn read(tab: BrowserTab, selector: Str, attribute: Str) -> Text {
  tab.attribute(css(selector), attribute) else panic("the element hasn't got that attribute")
}

// The numbers in an attribute such as "translate(50 150) rotate(90)".
pub fn numbers_in(text: Str) -> List<F64> {
  text.replace("(", " ").replace(")", " ").words().list().filter_map(word => word.to_float())
}

// Points along a path that's made of absolute M, H, V and Q steps.
pub fn trace_path(path: Str) -> List<Point> {
  var points = List<Point>(), at = Point { x: 0.0, y: 0.0 }
  words = path.words().list()
  for i, word in words {
    if word.to_float() is not none or word == "Z" { continue }
    n = words[i + 1..].filter_map(later => later.to_float())
    (control, to) = match word {
      "M" => (Point { x: n[0], y: n[1] }, Point { x: n[0], y: n[1] })
      "H" => (at, Point { ..at, x: n[0] })
      "V" => (at, Point { ..at, y: n[0] })
      "Q" => (Point { x: n[0], y: n[1] }, Point { x: n[2], y: n[3] })
      else => panic("the path has a step that this can't follow")
    }

    if word == "M" { at = to }
    for eighth in 1..=8 {
      part = F64(eighth) / 8.0
      points.push(between(between(at, control, part), between(control, to, part), part))
    }

    at = to
  }

  points
}

pub fn between(from: Point, to: Point, part: F64) -> Point {
  Point { x: from.x + (to.x - from.x) * part, y: from.y + (to.y - from.y) * part }
}

pub fn distance(a: Point, b: Point) -> F64 { (a.x - b.x).hypot(a.y - b.y) }

// Where a point ends up under "translate(x y) rotate(degrees)".
pub fn placed(point: Point, transform: Str) -> Point {
  [x, y, degrees] = numbers_in(transform) else panic("the transform can't be read")
  (sin, cos) = (degrees.to_radians().sin(), degrees.to_radians().cos())
  Point { x: x + point.x * cos - point.y * sin, y: y + point.x * sin + point.y * cos }
}

// The edge of the hull that `group` draws, in the board's units.
pub fn drawn_hull(tab: BrowserTab, group: Str, edge: Str = ".planking") -> List<Point> {
  transform = read(tab, group, "transform")
  trace_path(read(tab, "{group} {edge}", "d")).map(point => placed(point, transform))
}

// The column and row that a point is in.
pub fn square_at(point: Point) -> (Int, Int) {
  (
    (point.x / 100.0).floor().to_int_clamped(-99, 99),
    (point.y / 100.0).floor().to_int_clamped(-99, 99),
  )
}

pub fn squares_under(points: [Point]) -> List<(Int, Int)> {
  var squares = List<(Int, Int)>()
  for square in points.map(square_at) {
    if not squares.has(square) { squares.push(square) }
  }

  squares.sorted()
}

pub fn is_inside(point: Point, edge: [Point]) -> Bool {
  var crossings = 0
  for i, a in edge {
    b = edge[(i + 1) % edge.size]
    if (a.y > point.y) != (b.y > point.y)
        and point.x < between(a, b, (point.y - a.y) / (b.y - a.y)).x {
      crossings += 1
    }
  }

  crossings % 2 == 1
}

// Points a quarter of a square apart, from the middle of the stern's square to that of the bow's.
pub fn keel(at: Pose, length: Int) -> List<Point> {
  List.filled_by((length - 1) * 4 + 1, i => Point {
    x: at.stern.x + 25.0 * F64(i) * at.degrees.to_radians().cos(),
    y: at.stern.y + 25.0 * F64(i) * at.degrees.to_radians().sin(),
  })
}

// A rock or a neighbor, which is drawn no wider than a hull.
pub fn keel_of(obstacle: Area) -> List<Point> {
  top = pose.middle(Square { column: obstacle.left, row: obstacle.top })
  keel(Pose { stern: top, degrees: 90.0 }, obstacle.bottom - obstacle.top + 1)
}

pub fn are_apart(one: [Point], other: [Point]) -> Bool {
  one.all(a => other.all(b => distance(a, b) >= 2.0 * hull_radius))
}

// Whether each point of the keel is within `limit` of where it is in the other.
pub fn is_near(one: [Point], other: [Point], limit: F64) -> Bool {
  for i, point in one {
    if distance(point, other[i]) >= limit { return false }
  }

  true
}
