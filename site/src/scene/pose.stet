// Where a boat is drawn. The picture has 100 units to a square, with y growing toward the beach.
import ../rules/boat { Boat, Direction }
import ../rules/grid { Square }

pub const square_size = 100.0

pub data Point { x: F64, y: F64 }

// `stern` is the middle of the stern's square, and `degrees` runs clockwise from the right.
pub data Pose { stern: Point, degrees: F64 }

pub fn middle(square: Square) -> Point {
  Point { x: (F64(square.column) + 0.5) * square_size, y: (F64(square.row) + 0.5) * square_size }
}

pub table degrees(heading: Direction) -> F64 {
  :right => 0.0
  :shore => 90.0
  :left  => 180.0
  :sea   => 270.0
}

pub fn at_rest(boat: Boat) -> Pose {
  Pose { stern: middle(boat.stern), degrees: degrees(boat.heading) }
}

pub fn Pose.transform(self) -> Text {
  "translate({@stern.x.to_fixed(1)} {@stern.y.to_fixed(1)}) rotate({@degrees.to_fixed(1)})"
}
