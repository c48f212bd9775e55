import random

const plod = Gait {
  tempo: 20,
  contact: 96,
  fore_stiffness: 3,
  hind_stiffness: 50,
  beats: [0, 50, 95, 25],
}

test "a trait stops at the ends of its range, but a beat goes round" {
  change = Variation { tempo: 7, contact: 10, fore_stiffness: -8, beats: [-4, 2, 10, 0] }
  expect plod.varied(change) == Gait {
    tempo: 27,
    contact: 100,
    fore_stiffness: 0,
    hind_stiffness: 50,
    beats: [96, 52, 5, 25],
  }
}

test "at one stride a second, each leg is its own beat ahead of the clock" {
  expect plod.phase(:left_fore, 2.25).is_near(0.25, 1e-9)
  expect plod.phase(:right_fore, 2.25).is_near(0.75, 1e-9)
  expect plod.phase(:left_hind, 2.25).is_near(0.2, 1e-9)
}

test "a random variation changes one to three traits, within its boldness" (
  seed: u32,
  boldness: Boldness,
) {
  var rng = random.new(seed)
  change = Variation.random(edit rng, boldness)
  var nudges: List<Int> = [
    change.tempo,
    change.contact,
    change.fore_stiffness,
    change.hind_stiffness,
  ]
  for beat in change.beats { nudges.push(beat) }

  expect 1 <= nudges.count(nudge => nudge != 0) <= 3
  expect nudges.all(nudge => nudge.abs() <= boldness)
}
