// A game, with the undone waves that can be brought back, and whether the player was helped.
import ./bay { Hold }
import ./game { Game, Puzzle }

// `furthest` is the game as it would be with every wave redone.
pub type Attempt {
  pub readonly game: Game,
  pub readonly furthest: Game,
  pub readonly is_helped: Bool,
}
  claim @game.puzzle == @furthest.puzzle and @game.passages.size <= @furthest.passages.size
  claim @game.passages == @furthest.passages[..@game.passages.size]

pub fn Attempt.new(take puzzle: Puzzle) -> Attempt {
  claim result.game.puzzle == puzzle
    and result.furthest.passages.is_empty()
    and not result.is_helped

  Attempt { game: Game(puzzle), furthest: Game(puzzle), is_helped: false }
}

// Plays as many of these holds as it can, and then takes back those that are ahead.
pub fn Attempt.replaying(
  take puzzle: Puzzle,
  holds: [Hold],
  ahead: [Hold],
  is_helped: Bool,
) -> Attempt {
  // The holds come from a save, which may have been damaged.
  claim never panics
  claim result.game.puzzle == puzzle and result.is_helped == is_helped

  furthest = Game.replaying(puzzle, holds + ahead)
  var attempt = Attempt { game: furthest, furthest, is_helped }
  attempt.undo(max(attempt.game.waves_used() - holds.size, 0))
  attempt
}

// This is why a reload changes nothing.
pub proof fn replaying_gives_the_same_attempt(saved: Attempt) {
  claim Attempt.replaying(saved.game.puzzle, saved.game.holds(), saved.ahead(), saved.is_helped)
    == saved

  prove saved.game.holds() + saved.ahead() == saved.furthest.holds()

  game.replaying_its_holds_gives_the_same_game(saved.furthest)
}

// The holds that Redo would play, with the next one first.
pub fn Attempt.ahead(self) -> List<Hold> { @furthest.holds()[@game.waves_used()..] }

pub fn Attempt.can_redo(self) -> Bool { @game.waves_used() < @furthest.waves_used() }

// Whether there's nothing for Restart to clear.
pub fn Attempt.is_fresh(self) -> Bool { @furthest.waves_used() == 0 and not @is_helped }

pub fn Attempt.note_help(edit self) { @is_helped = true }

// Returns false if the hold can't be played.
pub fn Attempt.play(edit self, hold: Hold) -> Bool {
  claim result == (old @game.preview(hold) is not none)
  claim if not result { identical(self, old self) }
  claim @game.puzzle == old @game.puzzle and @is_helped == old @is_helped
  claim if old @game.preview(hold) is some(passage) {
    @game.passages == old @game.passages + [passage]
  }

  // The next hold ahead keeps the rest, and any other drops them.
  claim if result and old @ahead().first() == hold { @ahead() == old @ahead()[1..] }
  claim if result and old @ahead().first() != hold { @ahead().is_empty() }

  is_next = @ahead().first() == hold
  if not @game.play(hold) { return false }
  if not is_next { @furthest = @game }
  true
}

// Takes back this many waves, or as many as there are.
pub fn Attempt.undo(edit self, waves: Size) {
  claim @game.passages.size == max(old @game.passages.size - waves, 0)
  claim @furthest == old @furthest and @is_helped == old @is_helped

  for _ in 0..waves { @game.undo() }
}

// Brings back the next wave ahead, if there is one.
pub fn Attempt.redo(edit self) {
  claim @game.passages.size == min(old @game.passages.size + 1, @furthest.passages.size)
  claim @furthest == old @furthest and @is_helped == old @is_helped

  if @ahead().first() is some(hold) { _ = @game.play(hold) }
}
