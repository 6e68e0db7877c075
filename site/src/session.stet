// The game that's on the screen, and everything that the player can do to it.
import ./rules/bay { Hold }
import ./rules/game { Game }
import ./rules/stage { Stage }

pub var stage = Stage.beach(0)
pub var game = Game(Stage.beach(0).puzzle())

// The end that the crew has its rope on.
pub var chosen: Hold? = none

pub live bay = @game.bay()
pub live can_choose = @game.outcome() == :playing

pub fn choose(hold: Hold) {
  if @can_choose { @chosen = hold }
}

// The first press on an end puts the rope on it, and the second lets the wave come.
pub fn press(hold: Hold) {
  if @chosen == hold { let_wave_come() } else { choose(hold) }
}

pub fn let_wave_come() {
  hold = @chosen else return
  settle()
  _ = @game.play(hold)
}

pub fn undo() {
  settle()
  @game.undo()
}

pub fn restart() {
  settle()
  @game = Game(@game.puzzle)
}

// Forgets whatever belonged to the position that's about to change.
fn settle() { @chosen = none }
