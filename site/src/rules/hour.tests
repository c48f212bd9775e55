import json
import ./calf { drowsy_energy, hour_seconds, on_grass }
import ./sling { Support }

pub fn train_hour(edit hour: Hour, support: Support, tries: Int) {
  for _ in 0..tries {
    if hour.calf.energy < drowsy_energy { hour.nap() }
    _ = hour.practice(on_grass(support))
  }
}

// An hour whose calf has come down to a low sling, and can reach the bottle without it.
pub fn well_taught() -> Hour {
  var hour = Hour(2)
  for support in [55, 48, 42, 36] { train_hour(edit hour, support, 20) }

  hour
}

// A newborn that spends its whole hour in one sling on one ground, and naps when it's drowsy.
pub fn held(seed: u32, support: Support, ground: Ground) -> Hour {
  hold(Hour(seed), support, ground)
}

pub fn hold(take hour: Hour, support: Support, ground: Ground) -> Hour {
  while hour.calf.seconds < hour_seconds {
    if hour.calf.energy < drowsy_energy {
      hour.nap()
    } else {
      _ = hour.practice(Conditions { support, ground })
    }
  }

  hour
}

test "the diary has each kept gait, and each is better than the one before" {
  var hour = Hour(2), kept = 0
  for _ in 0..20 {
    if hour.practice(on_grass(60))?.is_kept == true { kept += 1 }
  }

  expect 0 < kept < 20 and hour.diary.size == kept
  expect hour.diary.last()?.gait == hour.calf.gait
  for i in 1..kept {
    expect hour.diary[i].outcome.score() > hour.diary[i - 1].outcome.score()
  }
}

test "reaching the bottle in the sling earns nothing, but doing it alone does" {
  var hour = well_taught()
  expect hour.diary.any(entry => entry.outcome.ending == :reached_bottle)
  expect not Milestone.all.any(milestone => hour.has_met(milestone))

  _ = hour.walk_alone(:grass)
  first_time = hour.calf.seconds
  _ = hour.walk_alone(:grass)
  expect hour.first_to_meet(:bottle)?.seconds == first_time
  expect not hour.has_met(:mud)
}

test "a milestone counts even if the variation that reached it is dropped" {
  var hour = well_taught()
  while hour.calf.tries < 150
      and outcome_of(hour.calf.next_gait(), on_grass(0)).score()
        > outcome_of(hour.calf.gait, on_grass(0)).score() {
    train_hour(edit hour, 36, 1)
  }

  expect hour.practice(on_grass(0))?.is_kept == false
  expect hour.first_to_meet(:first_steps)?.kind == Kind.dropped
}

type Turn = practice(Conditions) | let_go(Ground) | nap | reload
type Turns = List<Turn> where it.size <= 12

test "in any order of turns, the diary has each gait that the calf took up, and no other" (
  seed: u32,
  turns: Turns,
) {
  var hour = Hour(seed), learned = List<Gait>()
  for turn in turns {
    before = hour.calf.gait
    match turn {
      :practice(conditions) => _ = hour.practice(conditions)
      :let_go(ground) => _ = hour.walk_alone(ground)
      :nap => hour.nap()
      :reload => hour = json.try_decode<Hour>(json.encode(hour)) else panic("it can't be read")
    }

    if hour.calf.gait != before {
      expect turn is :practice(conditions)
        and outcome_of(hour.calf.gait, conditions).score() > outcome_of(before, conditions).score()
      learned.push(hour.calf.gait)
    }

    expect hour.diary.filter(entry => entry.kind == :kept).map(entry => entry.gait) == learned
  }
}

test "a rested calf won't nap" {
  var hour = Hour(2)
  hour.nap()
  _ = hour.walk_alone(:grass)
  hour.nap()
  hour.nap()
  expect hour.naps == [15]

  for _ in 0..2 { _ = hour.walk_alone(:grass) }

  expect [0, 1, 2].map(index => hour.napped_before(index)) == [false, true, false]
}

test "an hour reads back from JSON as it was" {
  hour = well_taught()
  expect json.try_decode<Hour>(json.encode(hour)) == hour
}

test "a dropped try leaves no trail if it falls at the start, or has done as well before" {
  var newborn = Hour(2)
  train_hour(edit newborn, 0, 5)
  expect newborn.diary == []

  var hour = well_taught()
  _ = hour.walk_alone(:grass)
  size = hour.diary.size
  while hour.practice(on_grass(0))?.is_kept == true {}

  expect hour.diary[size..].all(entry => entry.kind == :kept)
}

test "an hour that was saved before there were twins is read as nobody's twin" {
  hour = well_taught()
  earlier = json.encode(hour).replace(`,"birth":0`, "")
  expect not earlier.contains("birth") and not earlier.contains("twin")
  expect json.try_decode<Hour>(earlier) == hour
}
