// A puzzle as it stands: the waves that have broken, and those that are still to come.
import ./bay { Bay, Hold }
import ./wave { Passage, Wave }

// `tide` has every wave that will come, and `par` is the fewest of them that land all the boats.
pub data Puzzle { start: Bay, tide: List<Wave>, par: Size }

pub type Outcome = playing | won | out_of_waves

pub type Game { pub readonly puzzle: Puzzle, pub readonly passages: List<Passage> }
  // The waves break in the order that the tide gave at the start.
  claim @passages.size <= @puzzle.tide.size
  claim every i, passage in @passages { passage.wave == @puzzle.tide[i] }
  // Each wave finds the boats where the one before left them, and does just what the rules say.
  claim every i, passage in @passages {
    passage.before == if i == 0 { @puzzle.start } else { @passages[i - 1].after }
  }
  claim every passage in @passages {
    passage.hold.boat < passage.before.boats.size
      and passage.wave.break_on(passage.before, passage.hold) returns _
      and passage == passage.wave.break_on(passage.before, passage.hold)
  }
  // No wave is counted against the player once every boat is home.
  claim every passage in @passages { not passage.before.is_all_home() }

pub fn Game.new(take puzzle: Puzzle) -> Game {
  claim result.puzzle == puzzle and result.passages.is_empty()

  Game { puzzle, passages: [] }
}

// The game after as many of these holds as can be played.
pub fn Game.replaying(take puzzle: Puzzle, holds: [Hold]) -> Game {
  // The holds come from a save, which may have been damaged.
  claim never panics
  claim result.puzzle == puzzle
  claim result.passages.size <= holds.size
  claim every i, passage in result.passages { passage.hold == holds[i] }
  claim if holds.get(result.passages.size) is some(next) {
    result.outcome() != :playing or next.boat >= result.bay().boats.size
  }

  var game = Game(puzzle)
  for hold in holds {
    if not game.play(hold) { break }
  }

  game
}

// A game's positions aren't saved, since its holds are enough to play them all again.
pub proof fn replaying_its_holds_gives_the_same_game(game: Game) {
  claim Game.replaying(game.puzzle, game.holds()) == game

  spec again = Game.replaying(game.puzzle, game.holds())
  same_holds_give_the_same_passages(game, again, again.passages.size)
}

proof fn same_holds_give_the_same_passages(a: Game, b: Game, count: Size) {
  require a.puzzle == b.puzzle and count <= a.passages.size and count <= b.passages.size
  require every i in 0..count { a.passages[i].hold == b.passages[i].hold }
  claim every i in 0..count { a.passages[i] == b.passages[i] }

  if count > 0 { same_holds_give_the_same_passages(a, b, count - 1) }
}

pub fn Game.bay(self) -> read Bay {
  claim result
    == if @passages.is_empty() { @puzzle.start } else { @passages[@passages.size - 1].after }

  if @passages.last() is some(passage) { passage.after } else { @puzzle.start }
}

pub fn Game.waves_used(self) -> Size { @passages.size }

pub fn Game.holds(self) -> List<Hold> { @passages.map(passage => passage.hold) }

// The waves that are still to come, with the next one first.
pub fn Game.forecast(self) -> [Wave] {
  claim @passages.map(passage => passage.wave) + result == @puzzle.tide

  @puzzle.tide[@passages.size..]
}

pub fn Game.outcome(self) -> Outcome {
  // A game is won just when every boat is bow first in her own place, and more than half ashore.
  claim (result == :won) == every boat in @bay().boats {
    boat.end(:bow).row > boat.end(:stern).row
      and boat.end(:bow).column == boat.place
      and 2 * @bay().beach.dry_squares(boat) > boat.length
  }

  // It's never called lost while there's a wave to come.
  claim (result == :out_of_waves) == (result != :won and @passages.size == @puzzle.tide.size)

  if @bay().is_all_home() {
    :won
  } else if @forecast().is_empty() {
    :out_of_waves
  } else {
    :playing
  }
}

// What the next wave would do with this end held. It's none if that can't be played.
pub fn Game.preview(self, hold: Hold) -> Passage? {
  claim (result is not none) == (@outcome() == :playing and hold.boat < @bay().boats.size)
  claim if result is some(passage) { passage == @forecast()[0].break_on(@bay(), hold) }

  if @outcome() != :playing or hold.boat >= @bay().boats.size { return none }
  @forecast()[0].break_on(@bay(), hold)
}

// Lets the next wave break. Returns false if the game is over, or there's no such boat.
pub fn Game.play(edit self, hold: Hold) -> Bool {
  claim result == (old @preview(hold) is not none)
  claim if not result { identical(self, old self) }

  // What happens is what the preview showed, and the rest of the forecast stands.
  claim if old @preview(hold) is some(passage) { @passages == old @passages + [passage] }
  claim if result { @forecast() == old @forecast()[1..] }
  claim @puzzle == old @puzzle

  passage = @preview(hold) else return false
  @passages.push(passage)
  true
}

// Takes back the last wave, if there was one.
pub fn Game.undo(edit self) {
  claim @puzzle == old @puzzle
  claim @passages == old @passages[..max(old @passages.size - 1, 0)]

  _ = @passages.pop()
}

pub type Stars = Int where 1 <= it <= 3

// Par earns three stars, one wave more earns two, and any other landing earns one.
pub fn stars(waves_used: Size, par: Size) -> Stars {
  claim (result == 3) == (waves_used <= par)
  claim (result == 1) == (waves_used >= par + 2)

  if waves_used <= par { 3 } else if waves_used == par + 1 { 2 } else { 1 }
}
