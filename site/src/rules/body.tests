import ./gait { Level }
import ./sling { Support }

fn with_stiffness(level: Level) -> Gait {
  Gait {
    tempo: 40,
    contact: 60,
    fore_stiffness: level,
    hind_stiffness: level,
    beats: [0, 50, 50, 0],
  }
}

fn after_three_seconds(gait: Gait, effort: Effort, support: Support) -> Body {
  var body = Body()
  for _ in 0..3 * ticks_a_second {
    body.advance(gait, effort, :grass, sling.load(support, body.position.y, body.velocity.y))
  }

  body
}

test "stiff legs hold the calf up where it stands" {
  body = after_three_seconds(with_stiffness(50), :standing, 0)

  // Four springs of 250 share a weight of 9.81.
  expect body.position.y.is_near(0.6 - 9.81 / 1000.0, 0.001)
  expect body.position.x.is_near(0.0, 0.001) and not body.has_fallen()
}

test "loose legs give way, and the calf comes to rest on its belly" {
  body = after_three_seconds(with_stiffness(5), :standing, 0)
  expect body.has_fallen() and body.position.y.is_near(0.145, 0.005)
  expect body.velocity.length() < 0.01
}

test "the sling holds up a calf whose legs can't" {
  expect not after_three_seconds(with_stiffness(5), :standing, 60).has_fallen()
  expect not after_three_seconds(with_stiffness(50), :limp, 100).has_fallen()
}

test "in midair, the sling bears just the share of the calf's weight that its load says" {
  (load, acceleration) = each((0, -9.81), (1, -9.80019), (500, -4.905), (1000, 0.0), (2000, 9.81))
  var body = Body { ..Body(), position: at(0.0, 2.0) }
  body.advance(with_stiffness(50), :standing, :grass, load)
  expect (body.velocity.y * 120.0).is_near(acceleration, 1e-9) and body.velocity.x == 0.0
}

test "no gait sends the body flying or through the ground" (
  gait: Gait,
  ground: Ground,
  support: Support,
) {
  var body = Body()
  for ticks in 0..2 * ticks_a_second {
    load = sling.load(support, body.position.y, body.velocity.y)
    body.advance(gait, :stepping(F64(ticks) * tick), ground, load)
    expect 0.0 < body.position.y < 1.0 and body.velocity.length() < 6.0
  }
}
