import ../rules/walk { finished, floppy, trot }

fn after_ten_seconds(take actor: Actor, support: Support) -> Actor {
  for _ in 0..10 * ticks_a_second { actor.advance(support) }

  actor
}

test "the walk that's shown is the very one that's scored" (gait: Gait, conditions: Conditions) {
  actor = after_ten_seconds(Actor.walking(gait, conditions.ground), conditions.support)
  expect actor.walk == finished(gait, conditions)
}

test "a calf stops on its feet at the bottle" {
  actor = after_ten_seconds(Actor.walking(trot, :grass), 0)
  expect 10.0 <= actor.body.position.x < 10.2 and not actor.body.has_fallen()
}

test "raising the sling picks up a waiting calf that has sunk to the ground" {
  sunk = after_ten_seconds(Actor.waiting(floppy, :grass), 0)
  expect sunk.body.has_fallen()
  expect not after_ten_seconds(sunk, 70).body.has_fallen()
}

test "the sling bears whatever a waiting calf's legs can't" {
  // Each of these legs gives way at 1.4, and the calf weighs 9.81, which leaves 43%.
  expect after_ten_seconds(Actor.waiting(floppy, :grass), 60).sling_percent() == 43
  expect after_ten_seconds(Actor.waiting(trot, :grass), 20).sling_percent() == 0

  walked = after_ten_seconds(Actor.walking(trot, :grass), 60)
  expect walked.sling_percent()
    == finished(trot, Conditions { support: 60, ground: :grass }).outcome().sling_percent
}

test "a calf that fell alone, and has been picked up in the sling, is shown to be on the sling" {
  fallen = after_ten_seconds(Actor.walking(floppy, :grass), 0)
  expect fallen.sling_percent() == 0

  // Its legs are limp after the fall, so the sling has all of it.
  expect 100 <= after_ten_seconds(fallen, 90).sling_percent() <= 101
}
