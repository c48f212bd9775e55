import ./rules/gait { Variation }
import ./rules/milestone { Milestone }
import ./rules/walk { Ticks, trot }

expect clock(0) == "0:00" and clock(615) == "10:15"

test "an outcome says how far the calf got, and with how much help" {
  fall = Outcome { ending: :fell, distance: 0, ticks: 606, sling_percent: 0 }
  expect how_far(fall) == "fell at the start" and how_helped(fall) == "unaided"
  expect how_far(Outcome { ..fall, distance: 7 }) == "fell at 0.07 m"
  expect how_far(Outcome { ..fall, ending: :out_of_time, distance: 340 }) == "walked 3.40 m"
  expect how_far(Outcome { ..fall, ending: :reached_bottle }) == "reached the bottle in 5.05 s"
  expect how_helped(Outcome { ..fall, sling_percent: 1 }) == "with 1% on the sling"
}

fn arrival(ticks: Ticks) -> Outcome {
  Outcome { ending: :reached_bottle, distance: 1000, ticks, sling_percent: 0 }
}

test "every arrival is judged by the time that it's shown with" {
  expect how_far(arrival(601)) == "reached the bottle in 5.00 s"
  expect how_far(arrival(602)) == "reached the bottle in 5.01 s"
  for ticks in 1..=960 {
    (sooner, later) = (arrival(ticks - 1), arrival(ticks))
    expect (sooner.score() > later.score()) == (how_far(sooner) != how_far(later))

    is_run = Milestone.run.is_met(later, :grass)
    expect is_run == (how_far(later) <= "reached the bottle in 5.00 s")
    expect is_run == (briefly(later) <= "5.0 s")
  }
}

test "a difference names only what really changed" {
  change = Variation { tempo: 5, contact: -2, fore_stiffness: 3, beats: [-4, 0, 0, 6] }
  expect difference(trot, trot.varied(change))
    == "shorter footfalls, stiffer forelegs, left fore later, right hind sooner"
  expect difference(trot, trot.varied(Variation { tempo: -5, hind_stiffness: -2 }))
    == "slower steps, looser hind legs"
  expect difference(trot, trot) == "the same again"
}

test "a brief outcome never flatters" {
  walk = Outcome { ending: :out_of_time, distance: 999, ticks: 602, sling_percent: 0 }
  expect briefly(walk) == "9.9 m"
  expect briefly(Outcome { ..walk, ending: :reached_bottle }) == "5.1 s"
  expect briefly(Outcome { ..walk, ending: :reached_bottle, ticks: 600 }) == "5.0 s"
}
