import json
import ../tests/calves { fallen, muddied, on_grass, train, trained, well_taught }
import ../words

pub fn trail_at(hour: Hour, time: Str) -> Choice {
  index = hour.diary.find_where(entry => words.clock(entry.seconds) == time)
  hour.choose(index else panic("there's no trail of {time}")) else panic("it can't be chosen")
}

test "the diary has each kept gait, and each is better than the one before" {
  var hour = Hour(2), kept = 0
  for _ in 0..20 {
    if hour.practice(on_grass(60))?.is_kept == true { kept += 1 }
  }

  expect 0 < kept < 20 and hour.diary.size == kept
  expect hour.diary.last()?.gait == hour.calf.gait
  for i in 1..kept {
    expect hour.diary[i].outcome.score() > hour.diary[i - 1].outcome.score()
  }
}

test "reaching the bottle in the sling earns nothing, but doing it alone does" {
  var hour = well_taught()
  expect hour.diary.any(entry => entry.outcome.ending == :reached_bottle)
  expect not Milestone.all.any(milestone => hour.has_met(milestone))

  _ = hour.walk_alone(:grass)
  first_time = hour.calf.seconds
  _ = hour.walk_alone(:grass)
  expect hour.first_to_meet(:bottle)?.seconds == first_time
  expect not hour.has_met(:mud)
}

test "a milestone counts even if the variation that reached it is dropped" {
  var hour = well_taught()
  while hour.calf.tries < 150
      and outcome_of(hour.calf.next_gait(), on_grass(0)).score()
        > outcome_of(hour.calf.gait, on_grass(0)).score() {
    _ = train(edit hour, 36, 1)
  }

  expect hour.practice(on_grass(0))?.is_kept == false
  expect hour.first_to_meet(:first_steps)?.kind == Kind.dropped
}

type Turn = practice(Conditions) | let_go(Ground) | bring_back(u8) | nap | reload
type Turns = List<Turn> where it.size <= 12

test "in any order of turns, the diary has each gait that the calf took up, and no other" (
  seed: u32,
  turns: Turns,
) {
  var hour = Hour(seed), learned = List<Gait>()
  for turn in turns {
    before = hour.calf.gait
    var tried_in: Conditions? = none
    match turn {
      :practice(conditions) => {
        tried_in = conditions
        _ = hour.practice(conditions)
      }
      :let_go(ground) => _ = hour.walk_alone(ground)
      :bring_back(n) => if hour.choose(Int(n) % max(hour.diary.size, 1)) is some(choice) {
        tried_in = choice.trail.conditions
        _ = hour.bring_back(choice)
        expect hour.calf.gait == before or hour.calf.gait == choice.trail.gait
      }
      :nap => hour.nap()
      :reload => hour = json.try_decode<Hour>(json.encode(hour)) else panic("it can't be read")
    }

    if hour.calf.gait != before {
      expect tried_in is some(conditions)
        and outcome_of(hour.calf.gait, conditions).score() > outcome_of(before, conditions).score()
      learned.push(hour.calf.gait)
    }

    expect hour.diary.filter(entry => entry.kind == :kept).map(entry => entry.gait) == learned
  }
}

test "a rested calf won't nap" {
  var hour = Hour(2)
  hour.nap()
  _ = hour.walk_alone(:grass)
  hour.nap()
  hour.nap()
  expect hour.naps == [15]

  for _ in 0..2 { _ = hour.walk_alone(:grass) }

  expect [0, 1, 2].map(index => hour.napped_before(index)) == [false, true, false]
}

test "an hour reads back from JSON as it was" {
  hour = well_taught()
  expect json.try_decode<Hour>(json.encode(hour)) == hour
}

test "a dropped try leaves no trail if it falls at the start, or has done as well before" {
  expect trained(2, [0], 5).diary == []

  var hour = well_taught()
  _ = hour.walk_alone(:grass)
  size = hour.diary.size
  while hour.practice(on_grass(0))?.is_kept == true {}

  expect hour.diary[size..].all(entry => entry.kind == :kept)
}

test "an hour that was saved before there were twins is read as nobody's twin" {
  hour = well_taught()
  earlier = json.encode(hour).replace(`,"birth":0`, "")
  expect not earlier.contains("birth") and not earlier.contains("twin")
  expect json.try_decode<Hour>(earlier) == hour
}

test "a gait that comes back is the calf's own, and practice starts afresh from it" {
  var hour = muddied()
  (before, choice) = (hour, trail_at(hour, "40:15"))
  verdict = hour.bring_back(choice) else panic("it isn't offered")
  expect (verdict.tried.hundredths(), verdict.usual.hundredths()) == (488, 515) and verdict.is_kept
  expect hour.diary == before.diary + [Entry { ..choice.trail, seconds: 3315, kind: :kept }]
  expect hour.calf.gait == choice.trail.gait and hour.trial_gait() == choice.trail.gait
  expect (hour.calf.tries - before.calf.tries, before.calf.energy, hour.calf.energy) == (1, 80, 77)
  expect hour.practice(on_grass(0))?.usual == choice.trail.outcome
}

test "a gait that's no better under its trail's conditions costs a try, and doesn't come back" {
  var hour = well_taught()
  before = hour
  verdict = hour.bring_back(hour.choose(0) else panic("no trail")) else panic("it isn't offered")
  expect verdict.tried == before.diary[0].outcome and verdict.tried.score() < verdict.usual.score()
  expect hour.calf.gait == before.calf.gait and hour.diary == before.diary and not verdict.is_kept
  expect hour.calf.tries == before.calf.tries + 1 and hour.calf.seconds == before.calf.seconds + 15
}

test "a trail's gait that only ties doesn't come back" {
  var hour = fallen(2)
  while hour.practice(on_grass(60))?.is_kept == false {}

  learned = hour.calf.gait
  verdict = hour.bring_back(trail_at(hour, "0:15")) else panic("it isn't offered")
  expect verdict.tried.score() == verdict.usual.score() and hour.calf.gait == learned
}

test "an offer outlasts a nap, but no walk that counts" {
  var hour = trained(2, [60], 10)
  choice = hour.choose(0) else panic("no trail")
  hour.nap()
  expect hour.offers(choice)

  // The first and the last of these leave no trail.
  (size, way) = (hour.diary.size, each(0..3))
  match way {
    0 => _ = hour.practice(on_grass(0))
    1 => _ = hour.walk_alone(:grass)
    else => _ = hour.bring_back(choice)
  }

  after = hour
  expect hour.diary.size == size + way % 2 and not hour.offers(choice)
  expect hour.bring_back(choice) is none and hour == after
}

test "a calf isn't offered its present gait, a made-up trail, or its twin's, however alike" {
  var hour = Hour(2), twin = Hour(2, birth: 1, twin_of: 1)
  _ = train(edit hour, 60, 10)
  _ = train(edit twin, 60, 10)
  first = hour.choose(0) else panic("no trail")
  expect hour.offers(first) and twin.diary == hour.diary and hour.choose(hour.diary.size) is none

  before = hour
  for choice in [
    hour.choose(hour.diary.size - 1) else panic("no trail"),
    Choice { ..first, trail: Entry { ..first.trail, gait: Calf(3).gait } },
    twin.choose(0) else panic("no trail"),
  ] {
    expect not hour.offers(choice) and hour.bring_back(choice) is none and hour == before
  }
}
