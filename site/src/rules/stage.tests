import ./game { Game }
import ./helpers { positions }

test "every beach can be won in its par and no sooner, with three waves to spare" {
  puzzle = Stage.beach(each(0..12)).puzzle()
  holds = solver.solve(puzzle.start, puzzle.tide) else panic("the beach can't be won")
  expect holds.size == puzzle.par and puzzle.tide.size == puzzle.par + 3
  expect Game.replaying(puzzle, holds).outcome() == :won
}

test "a stage is found again by its id" {
  for number in 0..12 {
    expect Stage.from_id(Stage.beach(number).id()) == Stage.beach(number)
  }

  expect Stage.from_id(day(0).id()) == day(0)
  expect Stage.from_id("Atlantis") is none
}

test "the coast ends at the twelfth beach" {
  expect Stage.beach(10).next() == Stage.beach(11)
  expect Stage.beach(11).next() is none
}

// The stage that's this many days after 8 January 2027.
fn day(later: Int) -> Stage {
  :day(Date { year: 2027, month: 1, day: 8 }.plus_days(later) else panic("there's no such day"))
}

test "a day has three boats afloat, a rock, three neighbors and a par of six to eight" (
  later: u16,
) {
  expect Stage.from_id(day(later).id()) == day(later)
  puzzle = day(later).puzzle()
  expect 6 <= puzzle.par <= 8 and puzzle.tide.size == puzzle.par + 3

  (beach, boats) = (puzzle.start.beach, puzzle.start.boats)
  expect boats.map(boat => boat.length) == [3, 2, 4]
  expect boats.all(boat => beach.dry_squares(boat) == 0)
  expect beach.obstacles.count(area => area.bottom < beach.shoreline[area.left]) == 1
  expect beach.obstacles.count(area => area.top >= beach.shoreline[area.left]) == 3
}

test "the same date in another month or year has a different puzzle" {
  expect day(0).puzzle() != day(each(1, 31, 365)).puzzle()
}

// A game is saved as its date and its holds, and a best as its date, so a release that changed a
// day's puzzle would spoil both.
test "a day's puzzle stays as it was first published" {
  puzzle = day(0).puzzle()
  expect positions(puzzle.start) == ["6,1>8,1", "4,4>5,4", "2,0>5,0"]
  expect puzzle.start.boats.map(boat => Int(boat.place)) == [8, 4, 2]
  expect puzzle.start.beach.shoreline == [7, 7, 7, 7, 7, 7, 7, 6, 6]
  expect puzzle.start.beach.obstacles.map(area => (area.left, area.top))
    == [(7, 8), (1, 8), (0, 7), (5, 5)]
  expect puzzle.tide == chart.read_tide("4> 3> 3< 4> 4< 1< 4< 3< 2> 1< 3>")
  expect [1, 2, 3].map(later => Int(day(later).puzzle().par)) == [6, 6, 8]
}
