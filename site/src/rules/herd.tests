import ../tests/calves { fallen, full_herd, herd_of_nine }

fn ranks(herd: Herd) -> List<Int> { herd.ranked().map(member => member.number) }

test "members rank by arrivals, then distance, then time, and then by number" {
  expect ranks(herd_of_nine()) == [9, 8, 6, 5, 7, 4, 3, 1, 2] and herd_of_nine().leaver() is none
}

test "the lowest of twelve leaves, even for a newcomer that ranks lower, and no number comes back" {
  var herd = full_herd()
  expect herd.leaver()?.label() == "Tamu 2"
  before = ranks(herd)
  herd.join(fallen(100))
  expect ranks(herd) == before[..11] + [13]
  herd.join(fallen(100))
  expect ranks(herd) == before[..11] + [14]
}

test "a herd reads back from JSON as it was, but not if a number could be given twice" {
  herd = full_herd()
  sound = json.encode(herd)
  expect json.try_decode<Herd>(sound) == herd
  expect json.try_decode<Herd>(sound.replace(`"joined":12`, `"joined":11`)) is none
  expect json.try_decode<Herd>(sound.replace(`"number":3,`, `"number":2,`)) is none
}
