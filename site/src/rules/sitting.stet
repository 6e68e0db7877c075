// One stay at a beach: the game that's being played, and the one that Restart has just put aside.
import ./bay { Hold }
import ./game { Game }

pub type Sitting { pub readonly game: Game, put_aside: Game? }
  // Undo has only one thing to mean, since a game is on offer only while there's no wave to undo.
  claim if @put_aside is some(earlier) {
    @game.passages.is_empty() and earlier.puzzle == @game.puzzle
  }

pub fn Sitting.new(take game: Game) -> Sitting {
  claim result.game == game and result.put_aside is none

  Sitting { game, put_aside: none }
}

// Returns false if the hold can't be played.
pub fn Sitting.play(edit self, hold: Hold) -> Bool {
  claim result == (old @game.preview(hold) is not none)
  claim if not result { identical(self, old self) }
  claim @game.puzzle == old @game.puzzle
  claim if old @game.preview(hold) is some(passage) {
    @game.passages == old @game.passages + [passage] and @put_aside is none
  }

  if not @game.play(hold) { return false }
  @put_aside = none
  true
}

pub fn Sitting.restart(edit self) {
  claim @game.puzzle == old @game.puzzle and @game.passages.is_empty()

  if @game.waves_used() == 0 { return }
  @put_aside = @game
  @game = Game(@game.puzzle)
}

pub fn Sitting.can_undo(self) -> Bool { @game.waves_used() > 0 or @put_aside is not none }

// Takes back the last wave or Restart, if there was one.
pub fn Sitting.undo(edit self) {
  spec used = old @game.passages.size
  claim @game.puzzle == old @game.puzzle and @put_aside is none
  claim if used > 0 { @game.passages == old @game.passages[..used - 1] }

  if @put_aside.take() is some(earlier) { @game = earlier } else { @game.undo() }
}

// A slip onto R costs nothing, however many times it's pressed.
pub proof fn undo_takes_back_a_restart(sitting: Sitting) {
  require sitting.game.waves_used() > 0
  claim restarted(sitting).can_undo() and undone(restarted(sitting)) == sitting
  claim restarted(restarted(sitting)) == restarted(sitting)
}

spec fn restarted(sitting: Sitting) -> Sitting {
  var changed = sitting
  changed.restart()
  changed
}

spec fn undone(sitting: Sitting) -> Sitting {
  var changed = sitting
  changed.undo()
  changed
}
