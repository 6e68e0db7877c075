import ./chart
import ./helpers { bay_with }

const bow = Hold { boat: 0, end: :bow }
const stern = Hold { boat: 0, end: :stern }

// The one boat is home as soon as it swings on its stern.
fn puzzle(tide: Str) -> Puzzle {
  start = bay_with("{"~~~~~~~~~\n".repeat(6)}~aaA~~~~~")
  Puzzle { start, tide: chart.read_tide(tide) else panic("the tide can't be read"), par: 1 }
}

test "each wave comes off the front of the forecast, and Undo puts it back" {
  var game = Game(puzzle("1< 4> 2<"))
  expect game.play(bow)
  expect game.forecast().map(wave => wave.strength) == [4, 2]
  game.undo()
  game.undo()
  expect game == Game(puzzle("1< 4> 2<"))
}

test "landing on the last wave wins, and nothing can be played afterward" {
  var game = Game(puzzle("1<"))
  expect game.outcome() == :playing
  expect game.play(stern) and game.outcome() == :won
  expect not game.play(stern)
}

test "a boat that lands stern first isn't home" {
  game = Game.replaying(puzzle("1<"), [bow])
  expect game.bay().beach.grounds(game.bay().boats[0])
  expect game.outcome() == :out_of_waves
}

test "a replay stops at a hold that can't be played" {
  game = Game.replaying(puzzle("1< 1< 1<"), [bow, Hold { boat: 7, end: :bow }, bow])
  expect game.holds() == [bow]
}

expect [5, 6, 7, 8].map(waves => stars(waves, 5)) == [3, 2, 1, 1]
