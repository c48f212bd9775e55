// A race is the keeper's calf and a member of the herd, each walking alone.
import ./walk { Outcome }

pub type Winner = calf | member | tie | nobody

// `calf` is none if the calf's walk didn't count.
pub fn judge(calf: Outcome?, member: Outcome) -> Winner {
  claim (result == :nobody) == (calf is none)
  claim if calf is some(walk) {
    (result == :calf) == (walk.score() > member.score())
      and (result == :member) == (walk.score() < member.score())
  }

  walk = calf else return :nobody
  if walk.score() == member.score() { return :tie }
  if walk.score() > member.score() { :calf } else { :member }
}

test "a race is judged by the hundredths that are shown, and a fall loses no ground" {
  arrival = Outcome { ending: :reached_bottle, distance: 1000, ticks: 600, sling_percent: 0 }
  expect judge(arrival, Outcome { ..arrival, ticks: 601 }) == :tie
  expect judge(arrival, Outcome { ..arrival, ticks: 602 }) == :calf

  fall = Outcome { ..arrival, ending: :fell, distance: 300 }
  expect judge(fall, Outcome { ..fall, ending: :out_of_time, distance: 299 }) == :calf
  expect judge(fall, arrival) == :member and judge(none, fall) == :nobody
}
