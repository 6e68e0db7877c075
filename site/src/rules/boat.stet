// One pirogue: where it lies, and how it turns on a rope.
import ./grid { Area, Column, Square }

pub type Length = Int where 2 <= it <= 4
pub type End = bow | stern

// The side that a wave pushes toward, as seen on the screen.
pub type Lean = left | right

pub table Direction | opposite: Direction {
  shore             | :sea
  sea               | :shore
  left              | :right
  right             | :left
}

// `heading` is the way that the bow points, and `place` is the column in which it has to land.
pub data Boat { stern: Square, heading: Direction, length: Length, place: Column }
  // A swing that's only being tried may take the stern off the grid, but never far.
  where -20 <= stern.column <= 20 and -20 <= stern.row <= 20

fn step(from: Square, direction: Direction, distance: Int) -> Square {
  match direction {
    :shore => Square { ..from, row: from.row + distance }
    :sea => Square { ..from, row: from.row - distance }
    :left => Square { ..from, column: from.column - distance }
    :right => Square { ..from, column: from.column + distance }
  }
}

// The square that's `offset` squares forward of the stern.
pub fn Boat.square(self, offset: Int) -> Square {
  require 0 <= offset < @length
  claim (result.column - @stern.column, result.row - @stern.row) == match @heading {
    :shore => (0, offset)
    :sea => (0, -offset)
    :left => (-offset, 0)
    :right => (offset, 0)
  }

  step(@stern, @heading, offset)
}

pub fn Boat.end(self, end: End) -> Square {
  claim result == @square(if end == :bow { @length - 1 } else { 0 })

  match end {
    :bow => @square(@length - 1)
    :stern => @stern
  }
}

pub fn Boat.area(self) -> Area {
  claim every offset in 0..@length { result.has(@square(offset)) }
  claim (result.right - result.left) + (result.bottom - result.top) == @length - 1
  claim if @is_broadside() { result.top == result.bottom } else { result.left == result.right }

  Area.between(@stern, @end(:bow))
}

pub fn Boat.is_broadside(self) -> Bool { @heading is :left | :right }

// The same boat, `rows` nearer to the beach. A negative number takes it out to sea.
pub fn Boat.shifted(self, rows: Int) -> Boat { Boat { ..self, stern: step(@stern, :shore, rows) } }

// A swing moves the stern by three squares at most, so from here it stays within Boat's limits.
fn Boat.is_near_grid(self) -> Bool { -17 <= @stern.column <= 17 and -17 <= @stern.row <= 17 }

// The boat after a quarter turn about the end that's held. If it lies broadside, the wave carries
// its free end toward the beach, and otherwise to the side that the wave leans.
pub fn Boat.swung(self, held: End, lean: Lean) -> Boat {
  require @is_near_grid()
  claim result.end(held) == @end(held)
  claim result.length == @length and result.place == @place
  claim result.is_broadside() != @is_broadside()

  spec pivot = @end(held)
  spec free = result.end(if held == :bow { :stern } else { :bow })
  claim (free.column - pivot.column, free.row - pivot.row)
    == if @end(:bow).row == @stern.row {
      (0, @length - 1)
    } else {
      (if lean == :left { 1 - @length } else { @length - 1 }, 0)
    }

  free_end: Direction = if @is_broadside() {
    :shore
  } else if lean == :left {
    :left
  } else {
    :right
  }

  match held {
    :stern => Boat { ..self, heading: free_end }
    :bow => Boat {
      ..self,
      stern: step(@end(:bow), free_end, @length - 1),
      heading: free_end.opposite,
    }
  }
}

// The block of squares that the hull crosses as it swings. It's as wide as the boat is long, and
// has the held end in one corner.
pub fn Boat.sweep(self, held: End, lean: Lean) -> Area {
  require @is_near_grid()
  claim every offset in 0..@length {
    result.has(@square(offset)) and result.has(@swung(held, lean).square(offset))
  }

  claim result.right - result.left + 1 == @length and result.bottom - result.top + 1 == @length

  free: End = if held == :bow { :stern } else { :bow }
  Area.between(@end(free), @swung(held, lean).end(free))
}
