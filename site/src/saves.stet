// Every save of the player's progress. Each is a slot, and a check that reads through that slot.
//
// One helper could make both, but Stet only stops a release from losing a slot whose key is a
// constant at the call. saves.tests damages each key that a game writes, to find any unchecked.
import json { Json }
import page { StorageArea }
import storage
import ./damage
import ./rules/bookmark { Bookmark }
import ./rules/logbook { Logbook }
import ./rules/pennants { Pennants }

const bookmark_key = "bookmark"
pub live bookmark = storage.slot(bookmark_key, Bookmark {}, from_text: Bookmark.salvage)
live bookmark_check = damage.check(@bookmark, bookmark_key)

// A crash can take a minute of saves from these two, but they're where older releases keep them.
const logbook_key = "logbook"
live logbook_slot = storage.slot(logbook_key, Logbook {}, from_text: Logbook.salvage)
live logbook_check = damage.check(@logbook_slot, logbook_key)

const pennants_key = "pennants"
live pennants_slot = storage.slot(pennants_key, Pennants(), from_text: Pennants.salvage)
live pennants_check = damage.check(@pennants_slot, pennants_key)

// So each has a backup in this area, which reaches the disk at once. Their keys say "spare" only
// because players already have them.
const backup_area = StorageArea.unsent

const logbook_backup_key = "spare-logbook"

live logbook_backup =
  storage.slot(logbook_backup_key, Logbook {}, from_text: Logbook.salvage, area: backup_area)

live logbook_backup_check = damage.check(@logbook_backup, logbook_backup_key, area: backup_area)

const pennants_backup_key = "spare-pennants"

live pennants_backup =
  storage.slot(pennants_backup_key, Pennants(), from_text: Pennants.salvage, area: backup_area)

live pennants_backup_check = damage.check(@pennants_backup, pennants_backup_key, area: backup_area)

pub live logbook = with_backup(@logbook_slot, @logbook_backup)
pub live pennants = with_backup(@pennants_slot, @pennants_backup)

// A save and its backup, which are changed together. They may still differ, as after a crash.
helper with_backup<T: Json + Copy + Owned>(save: storage.slot<T>, backup: storage.slot<T>) {
  pub live copies: List<T> = [backup.value, save.value]

  pub fn change(make_change: pure fn(edit T)) {
    save.change(make_change)
    backup.change(make_change)
  }
}
