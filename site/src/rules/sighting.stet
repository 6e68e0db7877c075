// What the lookout says, and where Go back goes.
import ./advice { advise }
import ./bay { Hold }
import ./game { Game }
import ./solver { lands_all }

// `best` includes the waves that have been played. `back` is the number that Go back undoes.
pub type Word = par_in_reach | par_gone(best: Int, back: Size) | lost(back: Size)

pub fn Word.waves_back(self) -> Size? {
  match self {
    :par_in_reach => none
    :par_gone(_, back) | :lost(back) => back
  }
}

// Whether the game could be won in `total` waves or fewer, after taking back `undone` of them.
spec fn can_win_in(total: Int, game: Game, undone: Int) -> Bool {
  used = game.passages.size - undone
  bay = if used == 0 { game.puzzle.start } else { game.passages[used - 1].after }
  any holds: List<Hold> {
    used + holds.size <= total and lands_all(bay, game.puzzle.tide[used..], holds)
  }
}

// Whether taking back `back` waves gives the latest position that can be won in `total`.
spec fn is_latest(back: Int, total: Int, game: Game) -> Bool {
  1 <= back <= game.passages.size
    and can_win_in(total, game, back)
    and every fewer in 0..back { not can_win_in(total, game, fewer) }
}

// Returns none if the game has been won, or never could be in its par.
pub fn word_for(game: Game) -> Word? {
  spec par = game.puzzle.par
  claim if result is some(:par_in_reach) { can_win_in(par, game, 0) }
  claim if result is some(:par_gone(best, back)) {
    can_win_in(best, game, 0) and not can_win_in(best - 1, game, 0) and is_latest(back, par, game)
  }

  claim if result is some(:lost(back)) { is_latest(back, game.puzzle.tide.size, game) }
  claim if result is none {
    game.outcome() == :won or not can_win_in(par, game, game.passages.size)
  }

  match try advise(game) {
    :go_back(waves) => :lost(waves)
    :hold(_, waves) => {
      best = game.waves_used() + waves
      if best <= game.puzzle.par { :par_in_reach } else { :par_gone(best, try back_to_par(game)) }
    }
  }
}

// The fewest waves to undo, from one up, so that par is in reach.
fn back_to_par(current: Game) -> Size? {
  spec par = current.puzzle.par
  claim if result is some(back) {
    1 <= back <= current.passages.size
      and can_win_in(par, current, back)
      and every fewer in 1..back { not can_win_in(par, current, fewer) }
  }

  claim if result is none {
    every undone in 1..=current.passages.size { not can_win_in(par, current, undone) }
  }

  var game = copy current
  for undone in 1..=current.waves_used() {
    invariant game.passages == current.passages[..current.passages.size - (undone - 1)]

    // This is why the first position with par in reach is the latest.
    invariant every fewer in 1..undone { not can_win_in(current.puzzle.par, current, fewer) }

    game.undo()
    if is_par_in_reach(game) { return undone }
  }

  none
}

// This searches only as far as par, since each wave more makes a search far longer.
fn is_par_in_reach(game: Game) -> Bool {
  claim result == can_win_in(game.puzzle.par, game, 0)

  left = min(game.puzzle.par - game.waves_used(), game.forecast().size)
  if left < 0 { return false }
  prove every holds: List<Hold> {
    (holds.size <= left and lands_all(game.bay(), game.forecast(), holds))
      == lands_all(game.bay(), game.forecast()[..left], holds)
  } by {
    solver.later_waves_make_no_difference(game.bay(), game.forecast(), left, holds)
  }

  solver.solve(game.bay(), game.forecast()[..left]) is not none
}

// A search takes time, so the word is kept with the game that it's about.
pub type Sighting { seen: Game, word: Word? }
  claim word_for(@seen) returns _ and @word == word_for(@seen)

pub fn Sighting.seek(take seen: Game) -> Sighting {
  claim result.word_on(seen) == word_for(seen)

  Sighting { word: word_for(seen), seen }
}

pub fn Sighting.word_on(self, shown: Game) -> Word? {
  // However late it comes, a word is never wrong for the game on the screen.
  claim result is none or result == word_for(shown)

  if shown == @seen { @word } else { none }
}
