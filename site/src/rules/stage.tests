import ./game { Game }
import ./solver

test "every beach can be won in its par and no sooner, with three waves to spare" {
  puzzle = Stage.beach(each(0..12)).puzzle()
  holds = solver.solve(puzzle.start, puzzle.tide) else panic("the beach can't be won")
  expect holds.size == puzzle.par and puzzle.tide.size == puzzle.par + 3
  expect Game.replaying(puzzle, holds).outcome() == :won
}

test "a stage is found again by its id" {
  stage = each(Stage.beach(0), Stage.beach(11), Stage.day(Date { year: 2027, month: 1, day: 8 }))
  expect Stage.from_id(stage.id()) == stage
  expect Stage.from_id("Atlantis") is none
}

test "the coast ends at the twelfth beach" {
  expect Stage.beach(10).next() == Stage.beach(11)
  expect Stage.beach(11).next() is none
}
