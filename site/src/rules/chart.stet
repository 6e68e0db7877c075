// Reads a bay from a chart, which has a character for each square.
//
//     ~    water               a    a square of the first boat, and b of the second, and so on
//     .    dry sand            A    that boat's bow
//     #    a rock in the water 1    the first boat's place, and 2 the second's, on the sand
//     =    another family's boat, which is drawn up on the sand
//
// A column's sand begins at its first `.`, `=` or digit, so boats have to be drawn in the water.
import ./bay { Bay }
import ./beach { Beach }
import ./boat { Boat, Direction, Lean, Length }
import ./grid { Area, Square }
import ./wave { Strength, Wave }

// Returns none if the chart isn't well formed.
pub fn read(chart: Str) -> Bay? {
  lines = chart.lines()
  if lines.size != grid.rows or lines.any(line => line.size != grid.columns) { return none }

  var boats = List<Boat>()
  for name in "abcde".bytes {
    if chart.has(name) { boats.push(try read_boat(lines, name)) }
  }

  var shoreline = List<Int>()
  for column in 0..grid.columns {
    shoreline.push(try lines.find_where(line => line[column] is '.' | '=' | '1'..='5'))
  }

  Bay.of(Beach { shoreline, obstacles: read_obstacles(lines) }, boats)
}

fn squares_with(lines: [Str], mark: u8) -> List<Square> {
  var squares = List<Square>()
  for row, line in lines {
    for column, found in line.bytes {
      if found == mark { squares.push(Square { column, row }) }
    }
  }

  squares
}

fn read_boat(lines: [Str], name: u8) -> Boat? {
  number = name - 'a'
  hull = squares_with(lines, name)
  [bow] = squares_with(lines, 'A' + number) else return none
  [place] = squares_with(lines, '1' + number) else return none
  length = try Length.of(hull.size + 1)

  // The boat is the one that has its bow here and covers the rest of the hull.
  Direction.all
    .flat_map(heading => hull.map(stern => Boat { stern, heading, length, place: place.column }))
    .first_where(boat => boat.end(:bow) == bow and hull.all(square => boat.area().has(square)))
}

// Each rock is one square, and each run of `=` down a column is one boat.
fn read_obstacles(lines: [Str]) -> List<Area> {
  var obstacles = squares_with(lines, '#').map(rock => Area.between(rock, rock))
  hulls = squares_with(lines, '=')
  for top in hulls {
    if hulls.has(Square { ..top, row: top.row - 1 }) { continue }
    var bottom = copy top
    while hulls.has(Square { ..bottom, row: bottom.row + 1 }) { bottom.row += 1 }
    obstacles.push(Area.between(top, bottom))
  }

  obstacles
}

// Reads waves such as "3> 1< 4>", each of which is a strength and the way that it leans.
pub fn read_tide(text: Str) -> List<Wave>? {
  var tide = List<Wave>()
  for word in text.words() {
    [digit, arrow] = word.bytes else return none
    strength = try Strength.of(try digit.to_digit(10))
    lean: Lean = match arrow {
      '<' => :left
      '>' => :right
      else => return none
    }

    tide.push(Wave { strength, lean })
  }

  tide
}
