// One attempt at a puzzle: the waves that have broken, and those that are still to come.
import ./bay { Bay, Hold }
import ./wave { Passage, Wave }

// `tide` has every wave that will come, and `par` is the fewest of them that land all the boats.
pub data Puzzle { start: Bay, tide: List<Wave>, par: Size }

pub type Outcome = playing | won | out_of_waves

pub type Game { pub readonly puzzle: Puzzle, pub readonly passages: List<Passage> }
  // The waves break in the order that the tide gave at the start.
  claim @passages.size <= @puzzle.tide.size
  claim every i, passage in @passages { passage.wave == @puzzle.tide[i] }

pub fn Game.new(take puzzle: Puzzle) -> Game { Game { puzzle, passages: [] } }

// The game after as many of these holds as can be played.
pub fn Game.replaying(take puzzle: Puzzle, holds: [Hold]) -> Game {
  var game = Game(puzzle)
  for hold in holds {
    if not game.play(hold) { break }
  }

  game
}

pub fn Game.bay(self) -> read Bay {
  if @passages.last() is some(passage) { passage.after } else { @puzzle.start }
}

pub fn Game.waves_used(self) -> Size { @passages.size }

pub fn Game.holds(self) -> List<Hold> { @passages.map(passage => passage.hold) }

// The waves that are still to come, with the next one first.
pub fn Game.forecast(self) -> [Wave] { @puzzle.tide[@passages.size..] }

pub fn Game.outcome(self) -> Outcome {
  // A game is won just when every boat is bow first in her own place, and more than half ashore.
  claim (result == :won) == every boat in @bay().boats {
    boat.end(:bow).row > boat.end(:stern).row
      and boat.end(:bow).column == boat.place
      and 2 * @bay().beach.dry_squares(boat) > boat.length
  }

  if @bay().is_all_home() {
    :won
  } else if @forecast().is_empty() {
    :out_of_waves
  } else {
    :playing
  }
}

// What the next wave would do with this end held. It's none if that can't be played.
pub fn Game.preview(self, hold: Hold) -> Passage? {
  claim (result is not none) == (@outcome() == :playing and hold.boat < @bay().boats.size)
  claim if result is some(passage) { passage == @forecast()[0].break_on(@bay(), hold) }

  if @outcome() != :playing or hold.boat >= @bay().boats.size { return none }
  @forecast()[0].break_on(@bay(), hold)
}

// Lets the next wave break. Returns false if the game is over, or there's no such boat.
pub fn Game.play(edit self, hold: Hold) -> Bool {
  claim result == (old @preview(hold) is not none)
  claim if not result { identical(self, old self) }

  // What happens is what the preview showed, and the rest of the forecast stands.
  claim if old @preview(hold) is some(passage) { @passages == old @passages + [passage] }
  claim if result { @forecast() == old @forecast()[1..] }
  claim @puzzle == old @puzzle

  passage = @preview(hold) else return false
  @passages.push(passage)
  true
}

// Takes back the last wave, if there was one.
pub fn Game.undo(edit self) {
  claim @puzzle == old @puzzle
  claim @passages == old @passages[..max(old @passages.size - 1, 0)]

  _ = @passages.pop()
}

pub type Stars = Int where 1 <= it <= 3

// Par earns three stars, one wave more earns two, and any other landing earns one.
pub fn stars(waves_used: Size, par: Size) -> Stars {
  if waves_used <= par { 3 } else if waves_used == par + 1 { 2 } else { 1 }
}
