// The best results and the pennants that the player has earned. Each is saved twice, and one that's
// in either copy counts.
import ./rules/attempt { Attempt }
import ./rules/game { stars }
import ./rules/levels { levels }
import ./rules/pennants { is_earned_by }
import ./rules/stage { Stage }
import ./saves

pub fn record_if_won(id: Text, played: Attempt) {
  // Other games would change nothing, and needless saves could collide with another tab's.
  if played.game.outcome() == :won { saves.logbook.change(it => it.record(id, played.game)) }
  if is_earned_by(played) { saves.pennants.change(it => it.award(id, played)) }
}

pub fn best_at(id: Str, par: Size) -> Size? {
  saves.logbook.copies.filter_map(it => it.best_at(id, par)).min()
}

pub fn stars_at(place: Stage) -> Int {
  // Finding a day's par can take half a second, so it's only done if there's a best to judge.
  id = place.id()
  if not saves.logbook.copies.any(it => it.bests.has(id)) { return 0 }

  par = par_at(place)
  stars(best_at(id, par) else return 0, par)
}

// A par that was saved with a win comes first, since that spares making the day's puzzle.
fn par_at(place: Stage) -> Size {
  match place {
    :beach(number) => levels[number].par
    :day(_) => saves.logbook.copies.filter_map(it => it.daily_par(place.id())).first()
      else place.puzzle().par
  }
}

pub fn has_pennant(place: Stage) -> Bool { saves.pennants.copies.any(it => it.has(place.id())) }
