// What the Hint button says.
import ./bay { Hold }
import ./game { Game }
import ./solver { is_fewest, lands_all }

// `hold` begins the shortest way home, which takes `waves` in all. `go_back` is for a game that
// can't be won any more, and has the fewest waves to undo so that it can.
pub type Advice = hold(first: Hold, waves: Size) | go_back(waves: Size)

// Whether the game could be won after taking back this many waves.
spec fn can_win(game: Game, undone: Int) -> Bool {
  used = game.passages.size - undone
  bay = if used == 0 { game.puzzle.start } else { game.passages[used - 1].after }
  any holds: List<Hold> { lands_all(bay, game.puzzle.tide[used..], holds) }
}

// Returns none if the game has been won, or never could be.
pub fn advise(current: Game) -> Advice? {
  claim if result is some(:hold(first, waves)) {
    is_fewest(waves, current.bay(), current.forecast()) and any holds: List<Hold> {
      holds.size == waves
        and holds.first() == first
        and lands_all(current.bay(), current.forecast(), holds)
    }
  }

  claim if result is some(:go_back(waves)) {
    1 <= waves <= current.passages.size
      and can_win(current, waves)
      and every fewer in 0..waves { not can_win(current, fewer) }
  }

  claim if result is none {
    current.outcome() == :won
      or every undone in 0..=current.passages.size { not can_win(current, undone) }
  }

  var game = copy current
  for undone in 0..=current.waves_used() {
    invariant game.passages == current.passages[..max(current.passages.size - undone, 0)]

    // This is why the first position that can be won is the fewest waves back.
    invariant every fewer in 0..undone { not can_win(current, fewer) }

    if solver.solve(game.bay(), game.forecast()) is some(holds) {
      return if undone > 0 { :go_back(undone) } else { :hold(try holds.first(), holds.size) }
    }

    game.undo()
  }

  none
}

// A search takes time, so its answer is kept with the game that it was asked about.
pub type Answer { asked: Game, advice: Advice? }
  claim advise(@asked) returns _ and @advice == advise(@asked)

pub fn Answer.seek(take asked: Game) -> Answer {
  claim result.advice_for(asked) == advise(asked)

  Answer { advice: advise(asked), asked }
}

pub fn Answer.advice_for(self, shown: Game) -> Advice? {
  // However late an answer comes, it never gives advice that's wrong for the game on the screen.
  claim result is none or result == advise(shown)

  if shown == @asked { @advice } else { none }
}
