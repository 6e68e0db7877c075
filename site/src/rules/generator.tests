import ./game { Game }

const recipe = Recipe { lengths: [3, 2, 4], rocks: 1, neighbors: 3, lowest_par: 6, highest_par: 8 }

test "a generated puzzle starts afloat, and can be won in par and no sooner" (seed: u16) {
  puzzle = generate(recipe, seed)
  expect puzzle.start.boats.map(boat => boat.length) == [3, 2, 4]
  expect puzzle.start.boats.all(boat => puzzle.start.beach.dry_squares(boat) == 0)
  expect 6 <= puzzle.par <= 8 and puzzle.tide.size == puzzle.par + 3

  holds = solver.solve(puzzle.start, puzzle.tide) else panic("the puzzle can't be won")
  expect holds.size == puzzle.par and Game.replaying(puzzle, holds).outcome() == :won
}

test "a seed always gives the same puzzle, and the next seed another" {
  expect generate(recipe, 1) == generate(recipe, 1)
  expect generate(recipe, 1) != generate(recipe, 2)
}
