import ./bay { Bay }
import ./stage { Stage }
import ./wave { Wave }

const first_bow = Hold { boat: 0, end: :bow }
const first_stern = Hold { boat: 0, end: :stern }
const second_bow = Hold { boat: 1, end: :bow }

fn word_after(beach: Size, holds: [Hold]) -> Word? {
  word_for(Game.replaying(Stage.beach(beach).puzzle(), holds))
}

test "the word is that par is in reach, that it's gone, or that the game is lost" {
  expect word_after(0, []) == :par_in_reach
  expect word_after(0, [first_bow]) == :par_gone(3, 1)
  expect word_after(0, [first_bow, second_bow]) == :lost(1)
  expect word_after(0, [first_stern, first_stern]) is none
  expect word_after(1, [first_bow, first_bow, first_stern]) == :par_gone(7, 2)
}

// Tries every way of playing these waves, without the solver. It gives 99 if none lands them all.
fn fewest(bay: Bay, waves: [Wave]) -> Int {
  if bay.is_all_home() { return 0 }
  var found = 99
  if waves.is_empty() { return found }
  for hold in bay.holds() {
    found = min(found, 1 + fewest(waves[0].break_on(bay, hold).after, waves[1..]))
  }

  found
}

test "in every game at the first beach, the word agrees with trying every way" {
  var games: List<(Game, List<Int>)> = [(Game(Stage.beach(0).puzzle()), [])]
  while games.pop() is some((game, earlier)) {
    if game.outcome() == :won { continue }
    (used, best) = (game.waves_used(), game.waves_used() + fewest(game.bay(), game.forecast()))
    expect word_for(game)
      == if best == 2 {
        Word.par_in_reach
      } else if best <= 5 {
        Word.par_gone(best, used - (earlier.find_last_where(it => it == 2) else panic("no par")))
      } else {
        Word.lost(used - (earlier.find_last_where(it => it <= 5) else panic("no win")))
      }

    for hold in game.bay().holds() {
      var next = game
      if next.play(hold) { games.push((next, earlier + [best])) }
    }
  }
}

test "going back as told reaches par in two presses at most" (number: u8, picks: [u8; 6]) {
  var game = Game(Stage.beach(number % 8).puzzle())
  for pick in picks {
    _ = game.play(game.bay().holds()[pick % game.bay().holds().size])
  }

  if game.outcome() == :won { return }
  for _ in 0..2 {
    if word_for(game)?.waves_back() is some(back) {
      for _ in 0..back { game.undo() }
    }
  }

  expect word_for(game) == :par_in_reach
}
