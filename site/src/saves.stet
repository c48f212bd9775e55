// Reads the two saves, and makes the writes of a yes to "New calf". Walks and naps are saved by the
// slots in session/current.stet. But a slot keeps a value that it couldn't save, and a yes that
// can't be saved has to change nothing, so these writes go to the browser's storage directly.
import json { Json }
import ./rules/herd { Herd }
import ./rules/hour { Hour }
import ./rules/parting { HerdSave, Joining }

pub const hour_key = "hour"
pub const herd_key = "herd"

// Every save is read by this. It's strict, since a field whose name is damaged would otherwise be
// skipped, and erased by the next save.
pub fn decode<T: Json + Owned>(text: Str) -> T? {
  json.decode_strict<T>(text) catch _ { none }
}

// Once a save has failed, the slot keeps this tab's hour, whatever other tabs have stored since.
pub fn stored_hour() -> Hour? { decode<Hour>(try Storage.get(:local, hour_key)) }

// Puts a calf in the herd and a newborn in its place. Returns false if the yes hasn't happened.
// Wherever these writes stop, the calf is either in the herd or still the keeper's. It can be both
// only if another window saves it again over the newborn, as README.md says under "Limits".
pub fn store_joining(herd: Herd, joining: Joining, newborn: Hour) -> Bool {
  claim before Storage.set(_, key, _) { may_write(key) }

  // A joining has no effect while its calf is still the saved one.
  old_herd = store_herd(HerdSave { herd, joining }) else return false

  // So this write decides the yes.
  if not store_hour(newborn) {
    old_herd.restore()
    return false
  }

  // This one only tidies up, since the herd reads the same whether or not it fails.
  _ = store_herd(HerdSave { herd: joining.herd })
  true
}

// Returns false if the save is as it was.
pub fn store_hour(hour: Hour) -> Bool {
  claim before Storage.set(_, key, _) { may_write(key) }

  store(hour_key, hour) is not none
}

pub fn store_herd(save: HerdSave) -> Backup? { store(herd_key, save) }

// Returns what it takes to undo the write, or none if it failed and the save is as it was.
fn store<T: Json + Owned>(key: Str, value: T) -> Backup? {
  // A save is written over only if it can be read, or has a copy.
  claim before Storage.set(_, written, _) {
    written != key
      or any Storage.get(_, looked_at) returned found {
        looked_at == key
          and if found is some(text) { decode<T>(text) is not none or has_copy(key, text) }
      }
  }

  backup = try back_up<T>(key)
  if Storage.set(:local, key, json.encode(value)) { return backup }
  backup.remove_copy()
  none
}

// What a key held before a write. `copy_key` is where that write kept it aside, if it had to.
pub type Backup { key: Text, text: Text?, copy_key: Text? }

// Returns none if the save needs a copy, and that can't be stored.
fn back_up<T: Json + Owned>(key: Str) -> Backup? {
  text = Storage.get(:local, key)
  copy_key = key_for_copy<T>(key, text)
  if copy_key is some(aside) and not Storage.set(:local, aside, text) { return none }
  Backup { key, text, copy_key }
}

// The copy goes only once the text is back, since until then it's the only one.
fn Backup.restore(self) {
  if Storage.set(:local, @key, @text) { @remove_copy() }
}

fn Backup.remove_copy(self) {
  if @copy_key is some(aside) { _ = Storage.set(:local, aside, none) }
}

// Where to keep a save that can't be read, which is the key that a slot would give it. That's none
// if it can be read, or has a copy already.
fn key_for_copy<T: Json + Owned>(key: Str, stored: Str?) -> Text? {
  text = try stored
  if decode<T>(text) is not none { return none }
  var aside = "{key}.unread", number = 1
  while Storage.get(:local, aside) is some(earlier) {
    invariant aside != key

    if earlier == text { return none }
    number += 1
    aside = "{key}.unread.{number}"
  }

  aside
}

// Whether `text` has been found under another key, or been stored there.
spec fn has_copy(key: Str, text: Str) -> Bool {
  (any Storage.get(_, other) returned kept { other != key and kept == text })
    or (any Storage.set(_, other, kept) returned true { other != key and kept == text })
}

// Apart from the two saves, only a key that was found empty may be written or removed.
spec fn may_write(key: Str) -> Bool {
  key == hour_key or key == herd_key or Storage.get(:local, key) returned none
}
