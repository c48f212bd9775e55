import ../tests/calves { on_grass }

pub const trot = Gait {
  tempo: 100,
  contact: 4,
  fore_stiffness: 49,
  hind_stiffness: 61,
  beats: [0, 51, 54, 2],
}

pub const floppy = Gait { ..trot, fore_stiffness: 5, hind_stiffness: 5 }

test "a firm trot reaches the bottle by itself, and leaves four prints to a stride" {
  walk = finished(trot, on_grass(0))
  expect walk.outcome().ending == :reached_bottle and walk.outcome().is_unaided()
  expect walk.outcome().distance == 1000

  // It takes three strides a second, once it has waited half a second.
  expect F64(walk.prints.size).is_near((walk.seconds() - 0.5) * 12.0, 4.0)
}

test "a calf that drags its hooves leaves prints all the same" {
  shuffle = Gait { ..floppy, tempo: 20, contact: 80 }
  walk = finished(shuffle, on_grass(50))
  expect walk.outcome().ending == :out_of_time
  expect Leg.all.all(leg => 7 <= walk.prints.count(print => print.leg == leg) <= 8)
}

test "a floppy gait reaches the bottle in a high sling, and falls at the start without it" {
  carried = outcome_of(floppy, on_grass(90))
  expect carried.ending == :reached_bottle and carried.sling_percent > 70

  alone = outcome_of(floppy, on_grass(0))
  expect alone.ending == :fell and alone.distance == 0
}

test "a sling that stays slack is no help" {
  expect outcome_of(trot, on_grass(10)) == outcome_of(trot, on_grass(0))
}

test "at every height of the sling, a walk is unaided just when it's the same as with no sling" {
  ground = Ground.all[each(0..Ground.all.size)]
  alone = finished(trot, Conditions { support: 0, ground })
  var highest_unaided = 0
  for support in 1..=100 {
    walk = finished(trot, Conditions { support, ground })
    expect walk.outcome().is_unaided() == (walk.body == alone.body)
    if walk.outcome().is_unaided() { highest_unaided = support }
  }

  expect 15 <= highest_unaided < 40
}

test "one touch of the sling spoils an unaided walk, even before the first print or after the last" {
  touch_at = each(0, 200, finished(trot, on_grass(0)).loads.size - 1)
  var walk = Walk(trot, :grass)
  while walk.ending() is none {
    walk.advance(if walk.loads.size == touch_at { 60 } else { 0 })
  }

  expect walk.loads.count(load => load > 0) == 1
  expect walk.outcome().sling_percent == 1 and not walk.outcome().is_unaided()
}

test "only the step that the sling touched is marked as helped" {
  var walk = Walk(trot, :grass)
  while walk.ending() is none {
    walk.advance(if walk.loads.size == 205 { 60 } else { 0 })
  }

  expect walk.prints.count(print => print.load > 0) == 1
}

// A whole walk, worked out from the body and the sling alone.
fn plain_outcome(gait: Gait, conditions: Conditions) -> Outcome {
  var body = Body(), ticks = 0, borne = 0
  while not body.has_fallen() and body.position.x < 10.0 and ticks < 960 {
    load = sling.load(conditions.support, body.position.y, body.velocity.y)
    body.advance(gait, :stepping(F64(ticks) / 120.0), conditions.ground, load)
    ticks += 1
    borne += load
  }

  var distance = 0
  while distance < 1000 and F64(distance + 1) <= body.position.x * 100.0 { distance += 1 }

  ending: Ending = if body.has_fallen() {
    :fell
  } else if distance == 1000 {
    :reached_bottle
  } else {
    :out_of_time
  }

  Outcome { ending, distance, ticks, sling_percent: borne.ceil_div(10 * ticks) }
}

test "an outcome is that of the body, on the ground and in the sling that were asked for" (
  gait: Gait,
  conditions: Conditions,
) {
  for walker in [gait, trot, floppy] {
    expect outcome_of(walker, conditions) == plain_outcome(walker, conditions)
  }
}

test "straw and mud are slower than grass" {
  on = outcome_of(trot, Conditions { support: 0, ground: each(Ground.straw, Ground.mud) })
  expect on.score() < outcome_of(trot, on_grass(0)).score()
}

test "farther scores better, and then sooner" {
  fall = Outcome { ending: :fell, distance: 400, ticks: 200, sling_percent: 0 }
  plod = Outcome { ..fall, ending: :out_of_time, distance: 999, ticks: 960 }
  late = Outcome { ..fall, ending: :reached_bottle, distance: 1000, ticks: 960 }
  soon = Outcome { ..late, ticks: 959 }
  expect [fall, plod, late, soon].map(outcome => outcome.score()) == [400, 999, 1000, 1001]
}

test "two arrivals in the same hundredth of a second are a tie" {
  arrival = Outcome { ending: :reached_bottle, distance: 1000, ticks: 0, sling_percent: 0 }
  ticks: List<Ticks> = [599, 600, 601, 602]
  expect ticks.map(count => Outcome { ..arrival, ticks: count }.score()) == [1301, 1300, 1300, 1299]
}
