// Where a boat is drawn. The picture has 100 units to a square, with y growing toward the beach.
import ../rules/boat { Boat, Direction, End }
import ../rules/grid { Square }

pub const square_size = 100.0

pub data Point { x: F64, y: F64 }

// `stern` is the middle of the stern's square, and `degrees` runs clockwise from the right.
pub data Pose { stern: Point, degrees: F64 }

pub fn middle(square: Square) -> Point {
  Point { x: (F64(square.column) + 0.5) * square_size, y: (F64(square.row) + 0.5) * square_size }
}

pub table degrees(heading: Direction) -> F64 {
  :right => 0.0
  :shore => 90.0
  :left  => 180.0
  :sea   => 270.0
}

pub fn at_rest(boat: Boat) -> Pose {
  Pose { stern: middle(boat.stern), degrees: degrees(boat.heading) }
}

// How far this end's square is from the stern's.
pub fn offset_of(boat: Boat, end: End) -> F64 {
  if end == :bow { F64(boat.length - 1) * square_size } else { 0.0 }
}

// The point on the keel that's `offset` forward of the stern.
pub fn Pose.forward(self, offset: F64) -> Point {
  radians = @degrees.to_radians()
  Point { x: @stern.x + offset * radians.cos(), y: @stern.y + offset * radians.sin() }
}

// The pose that has that point on `pivot`.
pub fn about(pivot: Point, offset: F64, angle: F64) -> Pose {
  Pose { stern: Pose { stern: pivot, degrees: angle }.forward(-offset), degrees: angle }
}

pub fn Pose.transform(self) -> Text {
  "translate({@stern.x.to_fixed(1)} {@stern.y.to_fixed(1)}) rotate({@degrees.to_fixed(1)})"
}
