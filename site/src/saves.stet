// The writes that replace a calf. A slot keeps a value that it couldn't save, and a yes that can't
// be saved has to change nothing, so these go to the browser's storage directly.
import json { Json }
import ./rules/herd { Herd }
import ./rules/hour { Hour }
import ./rules/parting { HerdSave, Joining }

pub const hour_key = "hour"
pub const herd_key = "herd"

// Every save is read by this. It's strict, since a field whose name is damaged would otherwise be
// skipped, and erased by the next save.
pub fn decode<T: Json + Owned>(text: Str) -> T? {
  json.decode_strict<T>(text) catch _ { none }
}

// Once a save has failed, the slot keeps this tab's hour, whatever other tabs have stored since.
pub fn stored_hour() -> Hour? { decode<Hour>(try Storage.get(:local, hour_key)) }

// Whether `text` has been found under another key, or been stored there.
spec fn has_copy(key: Str, text: Str) -> Bool {
  (any Storage.get(_, other) returned kept { other != key and kept == text })
    or (any Storage.set(_, other, kept) returned true { other != key and kept == text })
}

// Apart from the two saves, only a key that was found empty may be written or removed.
spec fn may_write(key: Str) -> Bool {
  key == hour_key or key == herd_key or Storage.get(:local, key) returned none
}

// Where to keep a save that can't be read, which is the key that a slot would give it. That's none
// if it can be read, or is kept already.
fn key_for_copy<T: Json + Owned>(key: Str, stored: Str?) -> Text? {
  text = try stored
  if decode<T>(text) is not none { return none }
  var aside = "{key}.unread", number = 1
  while Storage.get(:local, aside) is some(kept) {
    invariant aside != key

    if kept == text { return none }
    number += 1
    aside = "{key}.unread.{number}"
  }

  aside
}

// Returns false if nothing has changed.
fn store<T: Json + Owned>(key: Str, value: T) -> Bool {
  // A save is written over only if it can be read, or has a copy.
  claim before Storage.set(_, written, _) {
    written != key
      or any Storage.get(_, looked_at) returned found {
        looked_at == key
          and if found is some(text) { decode<T>(text) is not none or has_copy(key, text) }
      }
  }

  before = Storage.get(:local, key)
  aside = key_for_copy<T>(key, before) else return Storage.set(:local, key, json.encode(value))
  if not Storage.set(:local, aside, before) { return false }
  is_saved = Storage.set(:local, key, json.encode(value))
  if not is_saved { _ = Storage.set(:local, aside, none) }
  is_saved
}

pub fn store_hour(hour: Hour) -> Bool {
  claim before Storage.set(_, key, _) { may_write(key) }

  store(hour_key, hour)
}

pub fn store_herd(save: HerdSave) -> Bool { store(herd_key, save) }

// Returns false if nothing has changed. Wherever this stops, the calf that's leaving is either in
// the herd or still the keeper's, and never both.
pub fn store_joining(herd: Herd, joining: Joining, newborn: Hour) -> Bool {
  claim before Storage.set(_, key, _) { may_write(key) }

  before = Storage.get(:local, herd_key)
  aside = key_for_copy<HerdSave>(herd_key, before)
  if not store_herd(HerdSave { herd, joining }) { return false }

  // The writes after this one only tidy up, so it doesn't matter if they fail.
  if not store_hour(newborn) {
    is_restored = Storage.set(:local, herd_key, before)
    if is_restored and aside is some(key) { _ = Storage.set(:local, key, none) }
    return false
  }

  _ = store_herd(HerdSave { herd: joining.herd })
  true
}
