// The save of the games under way, by their stages' ids.
import json { Json }
import ./attempt { Attempt }
import ./bay { Hold }
import ./game { Game }
import ./salvage { intact, members }
import ./stage { Stage }

// What's saved of a game besides the holds that were played.
pub data Extras { ahead: List<Hold> = [], is_helped: Bool = true }
Extras is Json

// The game that was played last, and the one that each other stage was left with. A game is saved
// as its holds and played again, so that what was saved can never put the boats anywhere that the
// rules wouldn't.
pub data Bookmark {
  stage: Text = "",
  holds: List<Hold> = [],
  elsewhere: Map<Text, List<Hold>> = Map(),
  extras: Map<Text, Extras> = Map(),
}

Bookmark is Json

pub fn Bookmark.salvage(text: Str) -> Bookmark? {
  if not salvage.is_json(text) { return none }
  saved = members(text)
  var kept = Bookmark {}

  // Damage to these costs no wave that was played. A game whose help can't be read counts as
  // helped, unless it has no wave at all.
  for id, value in members(saved.get("extras")) {
    extras = members(value)
    ahead = with_real_boats(id, intact<List<Hold>>(extras.get("ahead")) else [])
    is_helped = intact<Bool>(extras.get("is_helped"))
    if is_helped is none and ahead.is_empty() { continue }
    kept.extras[id] = Extras { ahead, is_helped: is_helped else true }
  }

  for id, value in members(saved.get("elsewhere")) {
    holds = kept.salvage_holds(id, value)
    kept.elsewhere[id] = holds
  }

  if intact<Text>(saved.get("stage")) is some(id) and Stage.from_id(id) is not none {
    kept.stage = id
    if saved.get("holds") is some(holds) { kept.holds = kept.salvage_holds(id, holds) }
  }

  kept
}

// A game that can't be read is dropped with its extras, and one that's cut short has nothing ahead.
fn Bookmark.salvage_holds(edit self, id: Str, saved: Str) -> List<Hold> {
  holds = intact<List<Hold>>(saved) else {
    _ = @extras.swap_remove(id)
    return []
  }

  kept = with_real_boats(id, holds)
  if kept != holds and edit @extras.get(id) is some(extras) { extras.ahead.clear() }
  kept
}

// The holds before the first that's on a boat which the stage doesn't have.
fn with_real_boats(id: Str, holds: [Hold]) -> List<Hold> {
  if holds.is_empty() { return [] }
  boats = Stage.from_id(id)?.fleet_size() else return holds
  holds[..holds.find_where(hold => hold.boat >= boats) else holds.size]
}

// A stage that has never been played has no holds.
pub fn Bookmark.holds_at(self, id: Str) -> List<Hold> {
  if id == @stage { @holds } else { @elsewhere.get(id) else [] }
}

// Older releases saved none, and a game of theirs may have had hints once it has a wave played.
pub fn Bookmark.extras_at(self, id: Str) -> Extras {
  @extras.get(id) else Extras { is_helped: not @holds_at(id).is_empty() }
}

// Saves this stage's game, and makes it the one to open next time.
pub fn Bookmark.keep(edit self, id: Str, played: Attempt) {
  claim @stage == id and @holds_at(id) == played.game.holds()
  claim @extras_at(id).ahead == played.ahead() and @extras_at(id).is_helped == played.is_helped

  // Playing in one place never costs the player a game in another.
  claim every other: Text { other == id or @holds_at(other) == old @holds_at(other) }
  claim every other: Text { other == id or @extras_at(other) == old @extras_at(other) }

  @elsewhere[@stage] = @holds
  @elsewhere.retain((other, holds) => other != id and not holds.is_empty())
  @stage = id
  @holds = played.game.holds()
  @extras[id] = Extras { ahead: played.ahead(), is_helped: played.is_helped }
}

// Being helped isn't a move, so it leaves alone a different game that another tab has saved.
pub fn Bookmark.note_help(edit self, id: Str, shown: Game) {
  claim if Game.replaying(shown.puzzle, @holds_at(id)) == shown { @extras_at(id).is_helped }
  claim @stage == old @stage
  claim every other: Text {
    @holds_at(other) == old @holds_at(other)
      and @extras_at(other).ahead == old @extras_at(other).ahead
      and (other == id or @extras_at(other) == old @extras_at(other))
  }

  if Game.replaying(shown.puzzle, @holds_at(id)) != shown { return }
  @extras[id] = Extras { ..@extras_at(id), is_helped: true }
}

// A newcomer starts at the first beach.
pub fn Bookmark.read_stage(self) -> Stage { Stage.from_id(@stage) else :beach(0) }

pub fn Bookmark.read_attempt(self) -> Attempt { @attempt_at(@read_stage()) }

pub fn Bookmark.attempt_at(self, stage: Stage) -> Attempt {
  extras = @extras_at(stage.id())
  Attempt.replaying(stage.puzzle(), @holds_at(stage.id()), extras.ahead, extras.is_helped)
}
