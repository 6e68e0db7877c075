// The puzzles that a player can choose from: a beach on the coast, or one day's tide.
import time { Date }
import ./chart
import ./game { Puzzle }
import ./generator { Recipe }
import ./levels { levels }
import ./solver

// A beach is a position in `levels`.
pub type Stage = beach(Size) | day(Date)

pub const lowest_daily_par = 6

const daily_recipe = Recipe {
  lengths: [3, 2, 4],
  rocks: 1,
  neighbors: 3,
  lowest_par: lowest_daily_par,
  highest_par: 8,
}

pub fn Stage.puzzle(self) -> Puzzle {
  // Whatever the date, its puzzle can be won, and is neither a giveaway nor a slog.
  claim if self is :day(_) {
    6 <= result.par <= 8
      and result.tide.size == result.par + 3
      and solver.is_fewest(result.par, result.start, result.tide)
  }

  match self {
    :beach(number) => {
      level = levels[number]
      Puzzle {
        start: chart.read(level.chart) else panic("a level's chart can't be read"),
        tide: chart.read_tide(level.tide) else panic("a level's tide can't be read"),
        par: level.par,
      }
    }
    :day(date) =>
      generator.generate(daily_recipe, Int(date.year) * 10_000 + Int(date.month) * 100 + date.day)
  }
}

// This doesn't make a day's puzzle, which can take half a second.
pub fn Stage.fleet_size(self) -> Size {
  if self is :day(_) { daily_recipe.lengths.size } else { @puzzle().start.boats.size }
}

// The name under which a stage's progress is saved.
pub fn Stage.id(self) -> Text {
  match self {
    :beach(number) => levels[number].name
    :day(date) => "{date}"
  }
}

pub fn Stage.from_id(id: Str) -> Stage? {
  if levels.find_where(level => level.name == id) is some(number) { return :beach(number) }
  :day(try Date.parse(id))
}

// The next beach to the north, if there is one.
pub fn Stage.next(self) -> Stage? {
  :beach(number) = self else return none
  if number + 1 < levels.size { :beach(number + 1) } else { none }
}
