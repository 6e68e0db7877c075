import ./stage { Stage }

fn first_beach(holds: [Hold]) -> Game { Game.replaying(Stage.beach(0).puzzle(), holds) }

const first_stern = Hold { boat: 0, end: :stern }
const second_stern = Hold { boat: 1, end: :stern }

test "the advice is the next hold, how far to go back, or nothing once the game is won" {
  expect advise(first_beach([])) == :hold(first_stern, 2)
  expect advise(first_beach([first_stern, first_stern])) is none

  // The second boat is left broadside with one wave to come, and she needs that and another.
  dithering = [first_stern, second_stern, second_stern, second_stern]
  expect advise(first_beach(dithering)) == :go_back(1)
  expect advise(first_beach(dithering + [second_stern])) == :go_back(2)
}

test "following the advice wins, whatever was played before" (number: u8, picks: [u8; 5]) {
  var game = Game(Stage.beach(number % 8).puzzle())
  for pick in picks {
    _ = game.play(game.bay().holds()[pick % game.bay().holds().size])
  }

  while advise(game) is some(advice) {
    match advice {
      :hold(hold, _) => expect game.play(hold)
      :go_back(waves) => for _ in 0..waves { game.undo() }
    }
  }

  expect game.outcome() == :won
}
