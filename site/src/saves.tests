import page
import ./rules/herd { fallen }

// A storage that refuses some of its writes. The first write has the lowest bit of `refusals`.
type Unreliable { refusals: Int, texts: Map<Text, Text> }

Unreliable is Storage {
  forward set_if_unchanged, keys, get_file, set_file, files

  fn get(self, _area: page.StorageArea, key: Str) -> Text? { @texts.get(key) }

  fn set(edit self, _area: page.StorageArea, key: Str, value: Str?) -> Bool {
    is_refused = @refusals % 2 == 1
    @refusals /= 2
    if is_refused { return false }
    if value is some(text) { @texts[key] = text } else { _ = @texts.swap_remove(key) }
    true
  }
}

fn stored_herd() -> Herd {
  save = json.decode<HerdSave>(Storage.get(:local, herd_key) else "\{}")
  save.herd_beside(stored_hour() else panic("the calf is lost"))
}

test "whichever writes are refused, a calf has either joined and been replaced, or neither"
    with Storage = page.FakeStorage.new() {
  var herd = Herd(), texts = Map<Text, Text>()
  (calf, newborn) = (fallen(100), Hour(100, birth: 1))
  texts[hour_key] = json.encode(calf)
  if each(false, true) {
    herd.join(fallen(2))
    texts[herd_key] = json.encode(HerdSave { herd })
  }

  var after = copy herd
  after.join(calf)
  refusals = each(0..8)
  with Storage = Unreliable { refusals, texts } {
    is_saved = store_joining(herd, Joining { calf: calf.calf_id(), herd: after }, newborn)
    expect is_saved == (refusals % 4 == 0)
    expect stored_hour() == (if is_saved { newborn } else { calf })
    expect stored_herd() == (if is_saved { after } else { herd })
  }
}
