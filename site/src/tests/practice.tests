// When a try counts, and what the page says of it.
import test_tabs { wait }
import ../rules/ground { Ground }
import ../rules/hour { Hour }
import ../rules/walk { Conditions }
import ../words
import ./helpers {
  doing, news, open_slowly, open_with, practice_quickly, saved, text, wait_for_try,
}

with test_tabs

test "a try is judged when its walk ends, and the next begins by itself" {
  tab = open_slowly()
  tab.click("Practice")
  wait(7s)
  expect doing(tab).starts_with("Trying ") and not news(tab).starts_with("Try ")
  wait(2s)
  expect news(tab).starts_with("Try 1 ")

  tab.click("10×")
  wait(1s)
  expect news(tab).starts_with("Try 2 ")
}

test "moving the sling spoils a try, which then starts again" {
  tab = open_slowly()
  tab.click("Practice")
  wait(7s)
  trying = doing(tab)
  tab.type("Sling height", "80")
  expect doing(tab) == "The sling moved, so this walk won’t count."

  wait(8s)
  expect doing(tab) == trying and not news(tab).starts_with("Try ")
  wait(2s)
  expect news(tab).starts_with("Try 1 ")
}

test "a try doesn't count if it's paused, or if the ground changes" {
  tab = open_slowly()
  tab.click("Practice")
  wait(7s)
  tab.click("Straw")
  wait(7s)
  tab.click("Pause")
  wait(3s)
  expect doing(tab).contains("is waiting") and not news(tab).starts_with("Try ")
}

test "the page learns, says and saves just what the rules give, at any speed" {
  set_time_limit(120s)
  var hour = Hour(2)
  tab = open_with(hour)
  tab.type("Sling height", "75")
  tab.click("Mud")
  tab.click(each("3×", "10×"))
  tab.click("Practice")
  for number in 1..=5 {
    wait_for_try(tab, number)
    verdict = hour.practice(Conditions { support: 75, ground: :mud }) else panic("it's worn out")
    word = if verdict.tried.score() > verdict.usual.score() { "kept" } else { "dropped" }
    tried = "{words.how_far(verdict.tried)}, with {verdict.tried.sling_percent}% on the sling"
    expect news(tab) == "Try {number} {word}: {tried}. The old gait {words.how_far(verdict.usual)}."
  }

  expect saved(tab) == hour and text(tab, "#clock") == "1:15 of 60:00"
  expect 0 < hour.diary.size < 5
}

test "a try is judged on the ground and in the sling that were chosen" {
  set_time_limit(120s)
  (ground, support) = each((Ground.stones, 100), (Ground.straw, 47))
  var hour = Hour(2)
  tab = open_with(hour)
  tab.click(ground.label)
  tab.type("Sling height", "{support}")
  practice_quickly(tab)
  wait_for_try(tab, 1)
  verdict = hour.practice(Conditions { support, ground }) else panic("it's worn out")
  expect news(tab).contains("{words.how_far(verdict.tried)}, {words.how_helped(verdict.tried)}.")
  expect saved(tab) == hour
}
