// The writes that replace a calf. A slot keeps a value that it couldn't save, and a yes that can't
// be saved has to change nothing, so these go to the browser's storage directly.
import json { Json }
import ./rules/herd { Herd }
import ./rules/hour { Hour }
import ./rules/parting { HerdSave, Joining }

pub const hour_key = "hour"
pub const herd_key = "herd"

// Every save is read by this. It's strict, since a field whose name is damaged would otherwise be
// skipped, and erased by the next save.
pub fn decode<T: Json + Owned>(text: Str) -> T? {
  json.decode_strict<T>(text) catch _ { none }
}

// Once a save has failed, the slot keeps this tab's hour, whatever other tabs have stored since.
pub fn stored_hour() -> Hour? { decode<Hour>(try Storage.get(:local, hour_key)) }

// Whether `text` has been found under another key, or been stored there.
spec fn has_copy(key: Str, text: Str) -> Bool {
  (any Storage.get(_, other) returned kept { other != key and kept == text })
    or (any Storage.set(_, other, kept) returned true { other != key and kept == text })
}

// Apart from the two saves, only a key that was found empty may be written or removed.
spec fn may_write(key: Str) -> Bool {
  key == hour_key or key == herd_key or Storage.get(:local, key) returned none
}

// Text that can't be read is kept aside first, under the key that a slot would give it.
fn store<T: Json + Owned>(key: Str, value: T) -> Bool {
  // A save is written over only if it can be read, or has a copy.
  claim before Storage.set(_, written, _) {
    written != key
      or any Storage.get(_, looked_at) returned found {
        looked_at == key
          and if found is some(text) { decode<T>(text) is not none or has_copy(key, text) }
      }
  }

  if Storage.get(:local, key) is some(text) and decode<T>(text) is none {
    if not Storage.set(:local, "{key}.unread", text) { return false }
  }

  Storage.set(:local, key, json.encode(value))
}

pub fn store_hour(hour: Hour) -> Bool {
  claim before Storage.set(_, key, _) { may_write(key) }

  store(hour_key, hour)
}

pub fn store_herd(save: HerdSave) -> Bool { store(herd_key, save) }

// Returns false if nothing has changed. Wherever this stops, the calf that's leaving is either in
// the herd or still the keeper's, and never both.
pub fn store_joining(herd: Herd, joining: Joining, newborn: Hour) -> Bool {
  claim before Storage.set(_, key, _) { may_write(key) }

  before = Storage.get(:local, herd_key)
  if not store_herd(HerdSave { herd, joining }) { return false }

  // The writes after this one only tidy up, so it doesn't matter if they fail.
  if not store_hour(newborn) {
    _ = Storage.set(:local, herd_key, before)
    return false
  }

  _ = store_herd(HerdSave { herd: joining.herd })
  true
}
