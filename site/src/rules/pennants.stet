// The stages that have been won in par without help, named by their ids.
import json { Json }
import ./attempt { Attempt }
import ./salvage { intact }

// These aren't in the Logbook, which a tab that's still on an older release would save without
// them.
pub type Pennants { stages: List<Text> = [] }
pub Pennants is Json

pub fn Pennants.new() -> Pennants {
  claim every id: Text { not result.has(id) }

  Pennants {}
}

pub fn Pennants.salvage(text: Str) -> Pennants? {
  if not salvage.is_json(text) { return none }
  stages = intact<List<json.RawJson>>(salvage.members(text).get("stages")) else []
  Pennants { stages: stages.filter_map(id => intact<Text>(id.text())) }
}

pub fn Pennants.has(self, id: Str) -> Bool { @stages.has(id) }

pub fn is_earned_by(played: Attempt) -> Bool {
  claim result
    == (not played.is_helped
      and played.game.bay().is_all_home()
      and played.game.passages.size == played.game.puzzle.par)

  game = played.game
  game.outcome() == :won and game.waves_used() == game.puzzle.par and not played.is_helped
}

pub fn Pennants.award(edit self, id: Str, played: Attempt) {
  claim @has(id) == (old @has(id) or is_earned_by(played))

  // No game, however it went, costs the player a pennant or earns one anywhere else.
  claim every other: Text {
    if old @has(other) { @has(other) }
  }

  claim every other: Text {
    if @has(other) { other == id or old @has(other) }
  }

  if is_earned_by(played) and not @has(id) { @stages.push(id) }
}
