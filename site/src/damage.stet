// Whether the page opened on a damaged save. The slots themselves read what's sound in it.
import json { Json }
import page { StorageArea }
import ./rules/bookmark { Bookmark }
import ./rules/logbook { Logbook }
import ./rules/pennants { Pennants }

// `sound` is what's left of `text`, unless none of it could be read.
data Damage { area: StorageArea, key: Text, text: Text, sound: Text? }

var found: List<Damage> = [
  inspect(:local, "bookmark", Bookmark.salvage),
  inspect(:local, "logbook", Logbook.salvage),
  inspect(:local, "pennants", Pennants.salvage),
  inspect(:unsent, "spare-logbook", Logbook.salvage),
  inspect(:unsent, "spare-pennants", Pennants.salvage),
].filter_map(it => it)

pub live is_found = not @found.is_empty()

fn inspect<T: Json + Equal>(area: StorageArea, key: Str, salvage: fn(Str) -> T?) -> Damage? {
  text = try Storage.get(area, key)
  kept = salvage(text)
  if kept is not none and kept == json.try_decode<T>(text) { return none }
  Damage { area, key, text, sound: kept.map(it => json.encode(it)) }
}

// This is so that the player isn't told at every visit. A slot keeps unreadable text under the same
// name, but only once its value changes.
pub fn put_aside() {
  for damage in replace(edit @found, []) {
    (area, key) = (damage.area, damage.key)
    _ = Storage.set(area, "{key}.unread", damage.text)
    if Storage.get(area, key) == damage.text { _ = Storage.set(area, key, damage.sound) }
  }
}
