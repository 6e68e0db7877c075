// The best results and the pennants that the player has earned.
import storage
import ./rules/attempt { Attempt }
import ./rules/game { stars }
import ./rules/levels { levels }
import ./rules/logbook { Logbook }
import ./rules/pennants { Pennants, is_earned_by }
import ./rules/stage { Stage }

// A crash can take a minute of saves from these, but they're where older releases keep them.
live records = storage.slot("logbook", Logbook {}, from_text: Logbook.salvage)
live flown = storage.slot("pennants", Pennants(), from_text: Pennants.salvage)

// So each win goes in these as well, which reach the disk at once. A result in either counts.
live spare_records =
  storage.slot("spare-logbook", Logbook {}, from_text: Logbook.salvage, area: :unsent)

live spare_flown =
  storage.slot("spare-pennants", Pennants(), from_text: Pennants.salvage, area: :unsent)

pub fn record_if_won(id: Text, played: Attempt) {
  // Other games would change nothing, and needless saves could collide with another tab's.
  if played.game.outcome() == :won {
    @records.change(it => it.record(id, played.game))
    @spare_records.change(it => it.record(id, played.game))
  }

  if is_earned_by(played) {
    @flown.change(it => it.award(id, played))
    @spare_flown.change(it => it.award(id, played))
  }
}

pub fn best_at(id: Str, par: Size) -> Size? {
  [@records.value.best_at(id, par), @spare_records.value.best_at(id, par)]
    .filter_map(it => it)
    .min()
}

pub fn stars_at(place: Stage) -> Int {
  id = place.id()
  if best_at(id, 0) is none { return 0 }

  // Making a day's puzzle can take half a second, so the par that was saved with a win comes first.
  par = match place {
    :beach(number) => levels[number].par
    :day(_) =>
      @spare_records.value.daily_par(id) else @records.value.daily_par(id) else place.puzzle().par
  }

  stars(best_at(id, par) else return 0, par)
}

pub fn has_pennant(place: Stage) -> Bool {
  @flown.value.has(place.id()) or @spare_flown.value.has(place.id())
}
