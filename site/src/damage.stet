// Whether the page opened on a damaged save. The slots in session.stet have read what's sound.
import json { Json }
import ./rules/logbook { Bookmark, Logbook }
import ./rules/pennants { Pennants }

pub var is_found = damaged_text("bookmark", Bookmark.salvage) is not none
  or damaged_text("logbook", Logbook.salvage) is not none
  or damaged_text("pennants", Pennants.salvage) is not none

// Once the player has been told, the damage is put aside so that they aren't told at every visit.
pub fn put_aside() {
  if not @is_found { return }
  @is_found = false
  mend("bookmark", Bookmark.salvage)
  mend("logbook", Logbook.salvage)
  mend("pennants", Pennants.salvage)
}

fn damaged_text<T: Json + Equal>(key: Str, read: fn(Str) -> T?) -> Text? {
  text = try Storage.get(:local, key)
  if read(text) is some(kept) and json.try_decode<T>(text) == kept { none } else { text }
}

// A slot wouldn't save a value that it has already. It too keeps unreadable text under this name.
fn mend<T: Json + Equal>(key: Str, read: fn(Str) -> T?) {
  text = damaged_text(key, read) else return
  _ = Storage.set(:local, "{key}.unread", text)
  _ = Storage.set(:local, key, read(text).map(kept => json.encode(kept)))
}
