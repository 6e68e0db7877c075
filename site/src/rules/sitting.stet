// One stay at a beach: the game that's being played, and the one that Restart has just replaced.
import ./attempt { Attempt }
import ./bay { Hold }

pub type Sitting { pub readonly attempt: Attempt, before_restart: Attempt? }
  // Undo has only one thing to mean, since a game is on offer only while there's no wave to undo,
  // or to redo.
  claim if @before_restart is some(earlier) {
    @attempt.furthest.passages.is_empty() and earlier.game.puzzle == @attempt.game.puzzle
  }
  // Undoing a Restart is no way to be rid of help.
  claim if @before_restart is some(earlier) and @attempt.is_helped { earlier.is_helped }

pub fn Sitting.new(take attempt: Attempt) -> Sitting {
  claim result.attempt == attempt and result.before_restart is none

  Sitting { attempt, before_restart: none }
}

// Returns false if the hold can't be played.
pub fn Sitting.play(edit self, hold: Hold) -> Bool {
  claim result == (old @attempt.game.preview(hold) is not none)
  claim if not result { identical(self, old self) }
  claim @attempt.game.puzzle == old @attempt.game.puzzle
  claim @attempt.is_helped == old @attempt.is_helped
  claim if old @attempt.game.preview(hold) is some(passage) {
    @attempt.game.passages == old @attempt.game.passages + [passage] and @before_restart is none
  }

  if not @attempt.play(hold) { return false }
  @before_restart = none
  true
}

pub fn Sitting.restart(edit self) {
  claim @attempt.game.puzzle == old @attempt.game.puzzle and @attempt.game.passages.is_empty()
  claim @attempt.ahead().is_empty() and not @attempt.is_helped

  // A second Restart never loses the game that the first replaced.
  claim if old @before_restart is not none { @before_restart == old @before_restart }

  if @attempt.is_fresh() { return }
  if @before_restart is none { @before_restart = @attempt }
  @attempt = Attempt(@attempt.game.puzzle)
}

pub fn Sitting.can_undo_restart(self) -> Bool { @before_restart is not none }

pub fn Sitting.can_undo(self) -> Bool { @attempt.game.waves_used() > 0 or @can_undo_restart() }

// Takes back the last wave or Restart, if there was one.
pub fn Sitting.undo(edit self) {
  spec used = old @attempt.game.passages.size
  claim @attempt.game.puzzle == old @attempt.game.puzzle and @before_restart is none
  claim if used > 0 {
    @attempt.game.passages == old @attempt.game.passages[..used - 1]
  }

  claim if old @attempt.is_helped { @attempt.is_helped }

  if @before_restart.take() is some(earlier) { @attempt = earlier } else { @attempt.undo(1) }
}

// Takes back this many waves at once, or as many as there are.
pub fn Sitting.go_back(edit self, waves: Size) {
  spec played = old @attempt.game.passages
  claim @attempt.game.passages == played[..max(played.size - waves, 0)]
  claim @attempt.furthest == old @attempt.furthest and @attempt.is_helped == old @attempt.is_helped

  @attempt.undo(waves)
}

pub fn Sitting.redo(edit self) {
  claim @attempt.is_helped == old @attempt.is_helped

  @attempt.redo()
}

pub fn Sitting.note_help(edit self) {
  claim @attempt.is_helped and @attempt.game == old @attempt.game
  claim @attempt.ahead() == old @attempt.ahead() and @can_undo() == old @can_undo()

  @attempt.note_help()
  if edit @before_restart is some(earlier) { earlier.note_help() }
}

// A slip onto R costs nothing, however many times it's pressed.
pub proof fn undo_takes_back_a_restart(sitting: Sitting) {
  require sitting.attempt.furthest.waves_used() > 0
    or (sitting.attempt.is_helped and sitting.before_restart is none)
  claim restarted(sitting).can_undo() and undone(restarted(sitting)) == sitting
  claim restarted(restarted(sitting)) == restarted(sitting)
}

// Undoing any number of waves, one by one or by Go back, and redoing as many changes nothing.
pub proof fn redo_takes_back_any_undos(sitting: Sitting, waves: Size) {
  require waves <= sitting.attempt.game.waves_used()
  claim redone_by(undone_by(sitting, waves), waves) == sitting
  claim gone_back(sitting, waves) == undone_by(sitting, waves)
}

// Whether these differ only in that `to` is this many waves further along.
spec fn is_moved(from: Sitting, to: Sitting, waves: Int) -> Bool {
  to.attempt.game.passages.size == from.attempt.game.passages.size + waves
    and to.attempt.furthest == from.attempt.furthest
    and to.attempt.is_helped == from.attempt.is_helped
    and to.before_restart == from.before_restart
}

spec fn undone_by(sitting: Sitting, presses: Size) -> Sitting {
  claim if presses <= sitting.attempt.game.waves_used() { is_moved(sitting, result, -presses) }

  if presses == 0 { sitting } else { undone_by(undone(sitting), presses - 1) }
}

spec fn redone_by(sitting: Sitting, presses: Size) -> Sitting {
  claim if presses <= sitting.attempt.ahead().size { is_moved(sitting, result, presses) }

  if presses == 0 { return sitting }
  var changed = redone_by(sitting, presses - 1)
  changed.redo()
  changed
}

spec fn gone_back(sitting: Sitting, waves: Size) -> Sitting {
  var changed = sitting
  changed.go_back(waves)
  changed
}

spec fn restarted(sitting: Sitting) -> Sitting {
  var changed = sitting
  changed.restart()
  changed
}

spec fn undone(sitting: Sitting) -> Sitting {
  var changed = sitting
  changed.undo()
  changed
}
