import json
import ./calf { drowsy_energy, on_grass }
import ./sling { Support }

pub fn train_hour(edit hour: Hour, support: Support, tries: Int) {
  for _ in 0..tries {
    if hour.calf.energy < drowsy_energy { hour.nap() }
    _ = hour.practice(on_grass(support))
  }
}

// An hour whose calf has come down to a low sling, and can reach the bottle without it.
pub fn well_taught() -> Hour {
  var hour = Hour(2)
  for support in [55, 48, 42, 36] { train_hour(edit hour, support, 20) }

  hour
}

test "the diary has each kept gait, and each is better than the one before" {
  var hour = Hour(2), kept = 0
  for _ in 0..20 {
    if hour.practice(on_grass(60))?.is_kept == true { kept += 1 }
  }

  expect 0 < kept < 20 and hour.diary.size == kept
  expect hour.diary.last()?.gait == hour.calf.gait
  for i in 1..kept {
    expect hour.diary[i].outcome.score() > hour.diary[i - 1].outcome.score()
  }
}

test "reaching the bottle in the sling earns nothing, but doing it alone does" {
  var hour = well_taught()
  expect hour.diary.any(entry => entry.outcome.ending == :reached_bottle)
  expect not Milestone.all.any(milestone => hour.has_met(milestone))

  _ = hour.walk_alone(:grass)
  first_time = hour.calf.seconds
  _ = hour.walk_alone(:grass)
  expect hour.first_to_meet(:bottle)?.seconds == first_time
  expect not hour.has_met(:mud)
}

test "a milestone counts even if the variation that reached it is dropped" {
  var hour = well_taught()
  while hour.calf.tries < 150
      and outcome_of(hour.calf.next_gait(), on_grass(0)).score()
        > outcome_of(hour.calf.gait, on_grass(0)).score() {
    train_hour(edit hour, 36, 1)
  }

  expect hour.practice(on_grass(0))?.is_kept == false
  expect hour.first_to_meet(:first_steps)?.kind == Kind.dropped
}

test "a rested calf won't nap" {
  var hour = Hour(2)
  hour.nap()
  _ = hour.walk_alone(:grass)
  hour.nap()
  hour.nap()
  expect hour.naps == [15]

  for _ in 0..2 { _ = hour.walk_alone(:grass) }

  expect [0, 1, 2].map(index => hour.napped_before(index)) == [false, true, false]
}

test "an hour reads back from JSON as it was" {
  hour = well_taught()
  expect json.try_decode<Hour>(json.encode(hour)) == hour
}
