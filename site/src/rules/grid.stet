// The squares that the game is played on. Row 0 is far out at sea, and the beach is at the bottom.

pub const columns = 9
pub const rows = 11

pub type Column = Int where 0 <= it < columns

pub data Square { column: Int, row: Int }

// A rectangle of squares, which includes all four of its edges.
pub data Area { left: Int, top: Int, right: Int, bottom: Int } where left <= right and top <= bottom

// The smallest area that has both squares in it.
pub fn Area.between(a: Square, b: Square) -> Area {
  Area {
    left: min(a.column, b.column),
    top: min(a.row, b.row),
    right: max(a.column, b.column),
    bottom: max(a.row, b.row),
  }
}

// The smallest area that has both areas in it.
pub fn Area.spanning(self, other: Area) -> Area {
  Area {
    left: min(@left, other.left),
    top: min(@top, other.top),
    right: max(@right, other.right),
    bottom: max(@bottom, other.bottom),
  }
}

pub fn Area.has(self, square: Square) -> Bool {
  @left <= square.column <= @right and @top <= square.row <= @bottom
}

pub fn Area.is_on_grid(self) -> Bool {
  @left >= 0 and @top >= 0 and @right < columns and @bottom < rows
}

pub fn Area.shares_a_column(self, other: Area) -> Bool {
  @left <= other.right and other.left <= @right
}

// Whether this area would run into the other one if it went straight toward the beach.
pub fn Area.is_seaward_of(self, other: Area) -> Bool {
  @shares_a_column(other) and @bottom < other.top
}

pub fn Area.overlaps(self, other: Area) -> Bool {
  @shares_a_column(other) and @top <= other.bottom and other.top <= @bottom
}

// Every rule about collisions rests on `overlaps`, so it's checked against what the word means.
pub proof fn overlapping_is_sharing_a_square(a: Area, b: Area, square: Square) {
  spec corner = Square { column: max(a.left, b.left), row: max(a.top, b.top) }
  claim if a.has(square) and b.has(square) { a.overlaps(b) }
  claim if a.overlaps(b) { a.has(corner) and b.has(corner) }
}

// The claims that no boat passes another rest on `is_seaward_of`, and would say nothing without it.
pub proof fn seaward_is_further_out_in_the_same_column(
  a: Area,
  b: Area,
  one: Square,
  other: Square,
) {
  spec column = max(a.left, b.left)
  claim if a.has(one) and b.has(other) and one.column == other.column and not a.overlaps(b) {
    a.is_seaward_of(b) == (one.row < other.row)
  }

  claim if a.is_seaward_of(b) {
    a.has(Square { column, row: a.bottom }) and b.has(Square { column, row: b.top })
  }
}
