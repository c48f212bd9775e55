import ../tests/calves {
  accomplished, advised, after_letting_go, held, leaner_with_every_milestone, train, trained,
  well_taught,
}

test "the summary goes by what the calf has done alone" {
  expect summarize(Hour(2)) == :beginner

  carried = after_letting_go(trained(2, [95], 60), :grass)
  expect summarize(carried) == :leaner and best_alone(carried) is none

  var taught = well_taught()
  expect summarize(taught) == :untested(:grass) and best_alone(taught) is none
  _ = taught.walk_alone(:grass)
  expect summarize(taught) == :walker

  expect summarize(advised(0, 1800)) == :runner
}

test "the best walk alone is the quickest, and not the latest or one that had help" {
  var hour = well_taught()
  _ = hour.walk_alone(:grass)
  _ = hour.walk_alone(:straw)
  expect best_alone(hour) == hour.diary.size - 2
}

test "a runner that slows down in mud, or comes to lean, is told so" {
  muddy = advised(30, 3600)
  expect muddy.has_met(:run) and summarize(muddy) == :slowed
  expect summarize(accomplished()) == :runner
    and summarize(leaner_with_every_milestone(3600)) == :lapsed
}

test "the best walk alone may be a try that was dropped" {
  // In this slack sling, a try can be unaided and still lose to an old gait that gets a touch.
  var hour = Hour(1), quickest = 800
  for support in [55, 48, 42, 36, 30, 25, 20] {
    for verdict in train(edit hour, support, 25) {
      tried = verdict.tried
      if tried.is_unaided() and tried.ending == :reached_bottle {
        quickest = min(quickest, tried.hundredths())
      }
    }
  }

  best = hour.diary[best_alone(hour) else panic("it never walked alone")]
  expect best.outcome.hundredths() == quickest and best.kind == :dropped
}

fn grounds_reached(hour: Hour) -> List<Ground> {
  Ground.all.filter(ground => {
    outcome_of(hour.calf.gait, Conditions { support: 0, ground }).ending == :reached_bottle
  })
}

test "a calf that can't get there alone is judged by the last walk that it kept" {
  (hour, distance, percent, summary) = each(
    (held(100, 85, :mud), 893, 67, Summary.leaner),
    (held(100, 100, :straw), 934, 82, Summary.leaner),
    (held(107, 75, :stones), 1000, 61, Summary.leaner),
    (held(105, 20, :mud), 890, 1, Summary.plodder),
  )
  kept = hour.diary.last_where(entry => entry.kind == :kept) else panic("it kept nothing")
  expect kept.outcome.distance == distance and kept.outcome.sling_percent == percent
  expect grounds_reached(hour) == [] and summarize(hour) == summary
}

test "the ground to let go on is the first that works of grass, straw, mud and stones" {
  waded = held(100, 45, :mud)
  expect grounds_reached(waded) == [:straw, :grass, :stones]
  expect summarize(waded) == :untested(:grass)

  bedded = held(107, 25, :straw)
  expect grounds_reached(bedded) == [:straw, :mud, :stones]
  expect summarize(bedded) == :untested(:straw)

  grazed = held(105, 45, :grass)
  expect grounds_reached(grazed) == [:stones] and summarize(grazed) == :untested(:stones)
}
