// Whether the page opened on a damaged save.
import json { Json }
import page { StorageArea }
import storage

// `intact` is what's left of `text`, unless none of it could be read.
data Damage { area: StorageArea, key: Text, text: Text, intact: Text? }

var found = List<Damage>()
pub live is_found = not @found.is_empty()

// A slot keeps what it can salvage, so its save is damaged if that isn't all that the text says.
pub helper check<T: Json + Copy + Owned + Equal>(
  slot: storage.slot<T>,
  key: Str,
  area: StorageArea = :local,
) {
  task inspect_on_opening {
    text = Storage.get(area, key) else return
    kept = slot.found
    if kept is not none and kept == json.try_decode<T>(text) { return }
    @found.push(Damage { area, key, text, intact: kept.map(it => json.encode(it)) })
  }
}

// Leaves only what's intact in each save, so that the player isn't told at every visit. A slot
// keeps unreadable text under the same name, but only once its value changes.
pub fn mend_saves() {
  for damage in replace(edit @found, []) {
    (area, key) = (damage.area, damage.key)
    _ = Storage.set(area, "{key}.unread", damage.text)
    if Storage.get(area, key) == damage.text { _ = Storage.set(area, key, damage.intact) }
  }
}
