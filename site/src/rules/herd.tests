import ./hour { held }
import ./sling { Support }

fn herd_of(calves: [(u32, Support)]) -> Herd {
  var herd = Herd()
  for (seed, support) in calves { herd.join(held(seed, support, :grass)) }

  herd
}

// The herd of the ticket's third case.
pub fn nine() -> Herd {
  herd_of([
    (104, 85), (100, 10), (101, 30), (122, 30), (100, 30), (109, 30), (120, 30), (104, 30),
    (103, 30),
  ])
}

pub fn twelve() -> Herd {
  var herd = nine()
  for seed in [105, 108, 112] { herd.join(held(u32(seed), 30, :grass)) }

  herd
}

// A newborn that has been let go once, and fell.
pub fn fallen(seed: u32) -> Hour {
  var hour = Hour(seed)
  _ = hour.walk_alone(:grass)
  hour
}

fn ranks(herd: Herd) -> List<Int> { herd.ranked().map(member => member.number) }

test "members rank by arrivals, then distance, then time, and then by number" {
  expect ranks(nine()) == [9, 8, 6, 5, 7, 4, 3, 1, 2] and nine().leaver() is none
}

test "the lowest of twelve leaves, even for a newcomer that ranks lower, and no number comes back" {
  var herd = twelve()
  expect herd.leaver()?.label() == "Tamu 2"
  before = ranks(herd)
  herd.join(fallen(100))
  expect ranks(herd) == before[..11] + [13]
  herd.join(fallen(100))
  expect ranks(herd) == before[..11] + [14]
}

test "a herd reads back from JSON as it was, but not if a number could be given twice" {
  herd = twelve()
  sound = json.encode(herd)
  expect json.try_decode<Herd>(sound) == herd
  expect json.try_decode<Herd>(sound.replace(`"joined":12`, `"joined":11`)) is none
  expect json.try_decode<Herd>(sound.replace(`"number":3,`, `"number":2,`)) is none
}
