// What the Hint button says.
import ./bay { Hold }
import ./game { Game }
import ./solver

// `hold` begins the shortest way home, which takes `waves` in all. `go_back` is for a game that
// can't be won any more, and has the fewest waves to undo so that it can.
pub type Advice = hold(first: Hold, waves: Size) | go_back(waves: Size)

// Returns none if the game has been won, or never could be.
pub fn advise(current: Game) -> Advice? {
  var game = copy current
  for undone in 0..=current.waves_used() {
    if solver.solve(game.bay(), game.forecast()) is some(holds) {
      return if undone > 0 { :go_back(undone) } else { :hold(try holds.first(), holds.size) }
    }

    game.undo()
  }

  none
}
