import json
import ../tests/calves { on_grass, trained }
import ./walk { trot }

fn weaned(seed: u32) -> Calf { trained(seed, [55, 48, 42, 36, 30, 20, 0], 20).calf }

fn alone(calf: Calf) -> Outcome { outcome_of(calf.gait, on_grass(0)) }

const seeds: [u32] = [1, 2, 3, 4, 5, 6, 7, 8, 9, 10]

test "a newborn falls at the start by itself, but gets somewhere in the sling" (seed: u32) {
  calf = Calf(seed)
  expect alone(calf).ending == :fell and alone(calf).distance == 0
  expect outcome_of(calf.gait, on_grass(70)).distance > 100
}

test "a high sling teaches a quick gait that collapses without it" {
  calf = trained(seeds[each(0..seeds.size)], [95], 60).calf
  expect outcome_of(calf.gait, on_grass(95)).ending == :reached_bottle
  expect alone(calf).ending == :fell
}

test "with no help at all, a newborn learns nothing" {
  calf = trained(seeds[each(0..seeds.size)], [0], 40).calf
  expect calf.gait == Calf(calf.seed).gait
}

test "nine calves in ten reach the bottle by themselves, if the sling comes down on a schedule" {
  expect seeds.count(seed => alone(weaned(seed)).ending == :reached_bottle) >= 9
}

test "a score from a high sling doesn't stop it from learning in a lower one" {
  var calf = trained(1, [80], 40).calf
  best_carried = outcome_of(calf.gait, on_grass(80)).score()
  calf.nap()

  verdicts = List.filled_by(15, _ => calf.practice(on_grass(48)) else panic("it's worn out"))
  expect verdicts.any(verdict => verdict.is_kept and verdict.tried.score() < best_carried)
}

test "a tie keeps the old gait" {
  var calf = Calf(1)
  verdict = calf.practice(on_grass(0)) else panic("it's worn out")
  expect verdict.tried.score() == verdict.usual.score() and not verdict.is_kept
}

test "a try of some other gait leaves no hunch to follow, whether or not it's kept" {
  var calf = Calf(1)
  while calf.practice(on_grass(60))?.is_kept == false {}

  (gait, is_kept) = each((trot, true), (Calf(1).gait, false))
  expect calf.hunch is not none
  expect calf.try_gait(gait, on_grass(60))?.is_kept == is_kept and calf.hunch is none
}

test "a fall is less tiring on straw, and being carried is least tiring of all" {
  (support, ground, energy) =
    each((0, Ground.grass, 94), (0, Ground.straw, 97), (0, Ground.mud, 93), (90, Ground.grass, 98))
  var calf = Calf(1)
  _ = calf.practice(Conditions { support, ground })
  expect calf.energy == energy and calf.seconds == 15
}

test "a calf grows timid as it tires, and then won't walk until it has napped" {
  var calf = Calf(1)
  for _ in 0..16 { _ = calf.walk_alone(:grass) }

  expect calf.energy == 4 and calf.boldness() == 2
  _ = calf.walk_alone(:grass)
  expect calf.practice(on_grass(50)) is none and calf.walk_alone(:grass) is none

  calf.nap()
  calf.nap()
  expect calf.boldness() == 10 and calf.seconds == 17 * 15 + 180
}

test "a calf reads back from JSON as it was" {
  calf = trained(3, [50], 12).calf
  expect json.try_decode<Calf>(json.encode(calf)) == calf
}
