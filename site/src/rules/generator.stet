// Makes up puzzles from a seed. It proposes them at random, and the solver picks one that's good.
import random { Rng }
import ./bay { Bay, Hold }
import ./beach { Beach }
import ./boat { Boat, End, Lean, Length }
import ./game { Puzzle }
import ./grid { Area, Square }
import ./solver
import ./wave { Strength, Wave }

// Every tide has this many waves more than par.
pub const spare_waves = 3

pub data Recipe {
  lengths: List<Length>,
  rocks: Size,
  neighbors: Size,
  lowest_par: Size,
  highest_par: Size,
}

// The same seed always gives the same puzzle.
pub fn generate(recipe: Recipe, seed: Int) -> Puzzle {
  claim recipe.lowest_par <= result.par <= recipe.highest_par
  claim result.tide.size == result.par + 3
  claim solver.is_fewest(result.par, result.start, result.tide)

  var rng = random.new(seed)
  loop {
    start = propose_bay(recipe, edit rng) else continue
    var tide = List<Wave>()
    for _ in 0..recipe.highest_par + spare_waves { tide.push(propose_wave(edit rng)) }

    holds = solver.solve(start, tide[..recipe.highest_par]) else continue
    if holds.size >= recipe.lowest_par {
      // Cutting the tide to its final length neither adds a shorter landing nor loses this one.
      prove every other: List<Hold> {
        if other.size <= holds.size {
          solver.lands_all(start, tide[..holds.size + spare_waves], other)
            == solver.lands_all(start, tide[..recipe.highest_par], other)
        }
      } by {
        solver.later_waves_make_no_difference(start, tide, recipe.highest_par, other)
      }

      return Puzzle { start, tide: tide[..holds.size + spare_waves], par: holds.size }
    }
  }
}

fn propose_wave(edit rng: Rng) -> Wave {
  strengths: [Strength; 8] = [1, 2, 2, 3, 3, 3, 4, 4]
  Wave { strength: strengths[rng.below(8)], lean: Lean.all[rng.below(2)] }
}

fn propose_bay(recipe: Recipe, edit rng: Rng) -> Bay? {
  // The first of these columns are the boats' places, and neighbors have taken the next.
  var columns = List.filled_by(grid.columns, column => Int(column))
  rng.shuffle(edit columns)

  var boats = List<Boat>()
  for i, length in recipe.lengths { boats.push(propose_boat(length, columns[i], edit rng)) }

  var obstacles = List<Area>()
  for column in columns[boats.size..][..recipe.neighbors] {
    top = rng.between(7, 8)
    obstacles.push(Area { left: column, top, right: column, bottom: top + 2 })
  }

  for column in columns.reversed()[..recipe.rocks] {
    rock = Square { column, row: rng.between(3, 5) }
    obstacles.push(Area.between(rock, rock))
  }

  Bay.of(Beach { shoreline: propose_shoreline(edit rng), obstacles }, boats)
}

// A straight shore, with a spit of sand that juts out one row.
fn propose_shoreline(edit rng: Rng) -> List<Int> {
  spit = rng.between(-2, grid.columns - 1)
  List.filled_by(grid.columns, column => if spit <= column < spit + 3 { 6 } else { 7 })
}

// The boat is swung away from its place, so that it can be swung back, and then put out to sea.
fn propose_boat(length: Length, place: Int, edit rng: Rng) -> Boat {
  var boat = Boat { stern: Square { column: place, row: 0 }, heading: :shore, length, place }
  for _ in 0..rng.between(1, 3) {
    boat = boat.swung(End.all[rng.below(2)], Lean.all[rng.below(2)])
  }

  area = boat.area()
  boat.shifted(rng.between(0, 4 - (area.bottom - area.top)) - area.top)
}
