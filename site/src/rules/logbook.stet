// The save of the best results, by their stages' ids.
import json { Json }
import ./game { Game }
import ./salvage { intact_members, members }
import ./stage { lowest_daily_par }

// The fewest waves in which each stage has been won, and its par, which older releases didn't save.
pub data Logbook { bests: Map<Text, Size> = Map(), pars: Map<Text, Size> = Map() }
Logbook is Json

pub fn Logbook.salvage(text: Str) -> Logbook? {
  if not salvage.is_json(text) { return none }
  saved = members(text)
  Logbook {
    bests: intact_members<Size>(saved.get("bests")),
    pars: intact_members<Size>(saved.get("pars")),
  }
}

// Nobody can beat par, so a best that does is no result.
pub fn Logbook.best_at(self, id: Str, par: Size) -> Size? {
  claim if result is some(best) { best >= par and @bests.get(id) == some(best) }
  claim if @bests.get(id) is some(best) and best >= par { result == some(best) }

  best = try @bests.get(id)
  if best >= par { best } else { none }
}

// The par that was saved with a day's best, unless one of the two has to be wrong.
pub fn Logbook.daily_par(self, id: Str) -> Size? {
  (par, best) = (try @pars.get(id), try @bests.get(id))
  if lowest_daily_par <= par <= best { par } else { none }
}

pub fn Logbook.record(edit self, id: Str, played: Game) {
  spec used = played.passages.size
  spec par = played.puzzle.par
  claim if played.outcome() == :won {
    @bests.get(id) == some(min(used, old @best_at(id, par) else used))
      and @pars.get(id) == some(par)
  }

  // A game that's lost or unfinished earns nothing.
  claim if played.outcome() != :won { identical(self, old self) }

  // Playing again never costs the player a result.
  claim every other, best in old @bests {
    (other == id and best < par) or (@bests.get(other) is some(now) and now <= best)
  }

  // Nor does it earn one anywhere else.
  claim every other, now in @bests { other == id or old @bests.get(other) == some(now) }

  if played.outcome() != :won { return }
  waves = played.waves_used()
  @bests[id] = min(waves, @best_at(id, played.puzzle.par) else waves)
  @pars[id] = played.puzzle.par
}
