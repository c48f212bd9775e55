import ../tests/calves { fallen, held, leaner_after_its_trial, on_grass }
import ../words

fn trial(member: Member) -> List<Text> {
  Ground.all.map(ground => words.how_far(member.result_on(ground)))
}

fn times(member: Member) -> List<Int> {
  Ground.all.map(ground => member.result_on(ground).hundredths())
}

test "a calf that was carried all hour falls at the start on every ground" {
  member = Member(held(100, 85, :grass), 1)
  expect member.label() == "Tamu 1" and member.summary == :leaner
  expect trial(member) == List.filled(4, "fell at the start")
}

test "a walk that ends at exactly 60:00 gives the trial its gait" {
  hour = held(100, 30, :grass)
  kept = hour.diary.filter(entry => entry.kind == :kept)
  expect kept.last()?.seconds == 3600
  expect alone(kept[kept.size - 2].gait, :grass).hundredths() == 609

  member = Member(hour, 2)
  expect trial(member) == [
    "reached the bottle in 6.40 s",
    "reached the bottle in 6.76 s",
    "walked 8.83 m",
    "reached the bottle in 5.10 s",
  ]
  expect member.lifts.last() == Lift { seconds: 3600, support: 30 }
}

test "practice after 60:00 changes a member's title, but not its trial or its chart" {
  hour = leaner_after_its_trial()
  expect words.how_far(alone(hour.calf.gait, :grass)) == "fell at 0.29 m"
  member = Member(hour, 1)
  expect member.summary == :lapsed and times(member) == [540, 454, 750, 454]
  expect member.lifts.map(lift => lift.support) == List.filled(57, 30)
}

test "a calf that joins sooner is tried in its last gait, which may be the one it was born with" {
  var hour = fallen(2)
  expect Member(hour, 1).gait == Calf(2).gait and Member(hour, 1).lifts == []
  for _ in 0..6 {
    _ = hour.practice(on_grass(60))
    expect Member(hour, 1).gait == hour.calf.gait
  }

  expect hour.calf.gait != Calf(2).gait
}

test "a trial's totals are its arrivals, its distance and the time of its arrivals" {
  (seed, support, arrivals, distance, time) = each(
    (u32(104), 85, 0, 0, 0),
    (u32(100), 10, 0, 0, 0),
    (u32(101), 30, 0, 2368, 0),
    (u32(122), 30, 1, 1681, 646),
    (u32(100), 30, 3, 3883, 1826),
    (u32(109), 30, 3, 3904, 1667),
    (u32(120), 30, 3, 3773, 1635),
    (u32(104), 30, 4, 4000, 2181),
    (u32(103), 30, 4, 4000, 2112),
  )
  member = Member(held(seed, support, :grass), 1)
  expect (member.arrivals(), member.distance(), member.time()) == (arrivals, distance, time)
}
