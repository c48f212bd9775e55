import ../rules/walk { trot }
import ../tests/calves { held, on_grass }

// The cues that a scene gives, up to its end or for 20 seconds.
fn play(edit scene: Scene) -> List<Cue> {
  var cues = List<Cue>()
  while cues.last() != Cue.over and scene.seconds() < 20.0 {
    if scene.advance() is some(cue) { cues.push(cue) }
  }

  cues
}

test "a try shows the same two walks that the calf then compares" (
  seed: u32,
  conditions: Conditions,
) {
  var calf = Calf(seed), scene = Scene.practice(calf, conditions)
  expect play(edit scene) == [:fair_walk_ended, :over]

  var pale_calf = scene.pale_calf else panic("a try has a pale calf")
  while pale_calf.is_walking() { pale_calf.advance(conditions.support) }

  verdict = calf.practice(conditions) else panic("it's worn out")
  expect scene.actor.walk?.outcome() == verdict.tried
  expect pale_calf.walk?.outcome() == verdict.usual
}

test "a walk isn't fair if the sling moved, even if it moved straight back" {
  var scene = Scene.walking(:alone, trot, on_grass(0))
  for _ in 0..outcome_of(trot, on_grass(0)).ticks - 1 { _ = scene.advance() }

  scene.move_sling(1)
  scene.move_sling(0)
  expect play(edit scene) == [:over]
}

test "moving the sling once the walk has ended spoils nothing" {
  var scene = Scene.walking(:alone, trot, on_grass(0))
  while scene.advance() is none {}

  scene.move_sling(50)
  expect not scene.is_disturbed() and play(edit scene) == [:over]
}

test "a waiting calf waits however the sling moves, and a napping one isn't lifted" {
  var waiting = Scene.waiting(trot, on_grass(50)), napping = Scene.nap(trot, :straw)
  waiting.move_sling(90)
  napping.move_sling(90)
  expect play(edit waiting) == [] and waiting.support == 90
  expect play(edit napping) == [:over] and napping.support == 0
}

test "whoever ends first, a race is reported once, and the member walks its trial in any sling" {
  // One falls at the start, one falls later or runs out of time, and one arrives.
  members = [(104, 85), (101, 30), (104, 30)].map(
    ((seed, support)) => Member(held(u32(seed), support, :grass), 1)
  )
  for calf in members {
    for member in members {
      for (ground, support) in [(Ground.grass, 0), (Ground.mud, 0), (Ground.stones, 100)] {
        var scene = Scene.race(calf.gait, ground, member)
        for _ in 0..5 { _ = scene.advance() }

        scene.move_sling(support)
        is_fair = support == 0
        expect play(edit scene)
          == [Cue.fair_walk_ended, :race_ended, :over][if is_fair { 0 } else { 1 }..]
        expect scene.member?.actor.walk?.outcome() == member.result_on(ground)
        expect (scene.actor.walk?.outcome() == calf.result_on(ground)) == is_fair
      }
    }
  }
}
