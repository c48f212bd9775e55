import page
import ./tests/calves { fallen, held, herd_of, herd_of_tamu, hold, train }

// A storage that refuses some of its writes. The first write has the lowest bit of `refusals`.
type Unreliable { refusals: Int, texts: Map<Text, Text> }

Unreliable is Storage {
  forward set_if_unchanged, keys, get_file, set_file, files

  fn get(self, _area: page.StorageArea, key: Str) -> Text? { @texts.get(key) }

  fn set(edit self, _area: page.StorageArea, key: Str, value: Str?) -> Bool {
    is_refused = @refusals % 2 == 1
    @refusals /= 2
    if is_refused { return false }
    if value is some(text) { @texts[key] = text } else { _ = @texts.swap_remove(key) }
    true
  }
}

fn stored_herd() -> Herd {
  save = json.decode<HerdSave>(Storage.get(:local, herd_key) else "\{}")
  save.herd_beside(stored_hour() else panic("the calf is lost"))
}

test "whichever writes are refused, a calf has either joined and been replaced, or neither"
    with Storage = page.FakeStorage.new() {
  var herd = Herd(), texts = Map<Text, Text>()
  (calf, newborn) = (fallen(100), Hour(100, birth: 1))
  texts[hour_key] = json.encode(calf)
  if each(false, true) {
    herd.join(fallen(2))
    texts[herd_key] = json.encode(HerdSave { herd })
  }

  var after = copy herd
  after.join(calf)
  refusals = each(0..8)
  with Storage = Unreliable { refusals, texts } {
    is_saved = store_joining(herd, Joining { calf: calf.calf_id(), herd: after }, newborn)
    expect is_saved == (refusals % 4 == 0)
    expect stored_hour() == (if is_saved { newborn } else { calf })
    expect stored_herd() == (if is_saved { after } else { herd })
  }
}

// The key itself, and then those under which its first `count` damaged saves are kept.
fn keys_for(key: Str, count: Size) -> List<Text> {
  List.filled_by(count + 1, i => match i {
    0 => "{key}"
    1 => "{key}.unread"
    else => "{key}.unread.{i}"
  })
}

test "whichever writes are refused, no damaged save is lost, however many are kept aside"
    with Storage = page.FakeStorage.new() {
  var texts = Map<Text, Text>()
  joining = Joining { calf: fallen(100).calf_id(), herd: herd_of_tamu() }
  (earlier, refusals) = (each(0, 1, 2, 11), each(0..128))
  for key in keys_for(hour_key, earlier) + keys_for(herd_key, earlier) {
    texts[key] = "junk in {key}"
  }

  with Storage = Unreliable { refusals, texts } {
    is_saved = store_joining(Herd(), joining, Hour(2))
    expect is_saved == (refusals % 16 == 0)
    for key in [hour_key, herd_key] {
      now = keys_for(key, earlier + 1).map(name => Storage.get(:local, name))
      before = keys_for(key, earlier + 1).map(name => copy texts.get(name))
      expect now[1..=earlier] == before[1..=earlier]
      expect now[earlier + 1] == before[0] or (now[0] == before[0] and not is_saved)

      // Unless undoing it is refused too, a yes that fails leaves nothing behind.
      if refusals is 1 | 2 | 4 | 8 { expect now == before }
    }
  }
}

test "a damaged save that's already kept aside takes no more room"
    with Storage = page.FakeStorage.new() {
  for key in ["hour", "hour.unread.2"] { expect Storage.set(:local, key, "second") }

  expect Storage.set(:local, "hour.unread", "first") and store_hour(Hour(2))
  expect Storage.keys(:local) == keys_for(hour_key, 2)
    and Storage.get(:local, "hour.unread") == "first"
}

// A twin that has a trail, a nap and a hunch, so its save has every name that a calf's can.
fn sample_hour() -> Hour {
  var hour = Hour(2, birth: 3, twin_of: 1)
  while hour.diary.is_empty() { _ = train(edit hour, 60, 1) }

  hour.nap()
  hour
}

// The same for a herd. Its newest member has never shown what it can do, which takes one more name.
fn sample_herd() -> HerdSave {
  (elder, untested) = (sample_hour(), held(105, 45, :grass))
  (herd, after) = (herd_of([elder]), herd_of([elder, untested]))
  HerdSave { herd, joining: Joining { calf: untested.calf_id(), herd: after } }
}

// Each way to change, drop or double one byte of a save.
fn slips(sound: Str) -> List<Text> {
  var damaged = List<Text>()
  for at in 0..sound.size {
    (head, byte, tail) = (sound.bytes[..at], sound.bytes[at..at + 1], sound.bytes[at + 1..])
    for middle in [concat(["z"]), concat([]), concat([byte, byte])] {
      damaged.push(concat([head, middle, tail]).utf8_lossy())
    }
  }

  damaged
}

fn expect_no_slip_erased<T: Json + Owned>(key: Str, sample: T) {
  for damaged in slips(json.encode(sample)) {
    with Storage = page.FakeStorage.new() {
      expect Storage.set(:local, key, damaged) and store(key, sample) is not none
      is_whole =
        json.try_decode<T>(damaged) is some(value) and json.equals(json.encode(value), damaged)
      expect Storage.get(:local, "{key}.unread") == (if is_whole { none } else { some(damaged) })
    }
  }
}

test "wherever a calf's save is damaged, it's kept aside unless all of it can still be read" {
  set_time_limit(120s)
  expect ["hunch", "twin_of", "sling_percent"].all(
    name => json.encode(sample_hour()).contains(name)
  )
  expect_no_slip_erased(hour_key, sample_hour())
}

test "wherever a herd's save is damaged, it's kept aside unless all of it can still be read" {
  set_time_limit(120s)
  sample = sample_herd()
  expect ["untested", "twin_of", "support"].all(name => json.encode(sample).contains(name))
  expect_no_slip_erased(herd_key, sample)
}

test "whatever the page saves, it reads back" (hour: Hour, save: HerdSave) {
  expect decode<Hour>(json.encode(hour)) == hour and decode<HerdSave>(json.encode(save)) == save
}

test "a save from before the herd still opens, and so does one in the middle of a joining" {
  (hour, save) = (hold(Hour(2), 60, :grass, until: 900), sample_herd())
  expect decode<Hour>(json.encode(hour).replace(`,"birth":0`, "")) == hour
  expect decode<HerdSave>(json.encode(save)) == save
}
