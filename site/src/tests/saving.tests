import test_tabs { css, wait }
import ../rules/ground { Ground }
import ../rules/hour { Hour }
import ../rules/walk { Conditions }
import ../words
import ./calves { after_letting_go, aged, on_grass, well_taught }
import ./helpers {
  doing, let_fall, news, open_slowly, open_with, practice_quickly, reload_with, saved, say_yes,
  text, wait_for_try,
}

with test_tabs

test "the page learns, says and saves just what the rules give, at any speed" {
  set_time_limit(120s)
  var hour = Hour(2)
  tab = open_with(hour)
  tab.type("Sling height", "75")
  tab.click("Mud")
  tab.click(each("3×", "10×"))
  tab.click("Practice")
  for number in 1..=5 {
    wait_for_try(tab, number)
    verdict = hour.practice(Conditions { support: 75, ground: :mud }) else panic("it's worn out")
    word = if verdict.tried.score() > verdict.usual.score() { "kept" } else { "dropped" }
    tried = "{words.how_far(verdict.tried)}, with {verdict.tried.sling_percent}% on the sling"
    expect news(tab) == "Try {number} {word}: {tried}. The old gait {words.how_far(verdict.usual)}."
  }

  expect saved(tab) == hour and text(tab, "#clock") == "1:15 of 60:00"
  expect 0 < hour.diary.size < 5
}

test "a try is judged on the ground and in the sling that were chosen" {
  set_time_limit(120s)
  (ground, support) = each((Ground.stones, 100), (Ground.straw, 47))
  var hour = Hour(2)
  tab = open_with(hour)
  tab.click(ground.label)
  tab.type("Sling height", "{support}")
  practice_quickly(tab)
  wait_for_try(tab, 1)
  verdict = hour.practice(Conditions { support, ground }) else panic("it's worn out")
  expect news(tab).contains("{words.how_far(verdict.tried)}, {words.how_helped(verdict.tried)}.")
  expect saved(tab) == hour
}

test "a nap moves the clock on by three minutes, and the calf walks as well as before" {
  var hour = Hour(2)
  for _ in 0..4 { _ = hour.practice(on_grass(60)) }

  tab = open_with(hour)
  tab.double_click("Nap")
  expect text(tab, "#clock") == "4:00 of 60:00" and tab.count(css(".nap")) == 1
  (bar, nap) = (tab.bounding_box(css(".hour")), tab.bounding_box(css(".nap")))
  expect (nap.x - bar.x).is_near(bar.width / 60.0, 0.1) and nap.width.is_near(bar.width / 20.0, 0.1)
  expect tab.bounding_box(css(".spent")).width.is_near(bar.width / 15.0, 0.1)
  expect saved(tab)?.calf.gait == hour.calf.gait and hour.calf.gait != Hour(2).calf.gait
}

test "at any age, a nap, a try and a walk alone each save just what the rules give" {
  set_time_limit(120s)
  var hour = aged(well_taught(), each(0, 3700, 11000))
  tab = open_with(hour)
  tab.click("Nap")
  hour.nap()
  expect saved(tab) == hour

  practice_quickly(tab)
  wait_for_try(tab, hour.calf.tries + 1)
  _ = hour.practice(on_grass(36))
  expect saved(tab) == hour

  tab.click("Stones")
  tab.click("Let go")
  while not news(tab).starts_with("On its own") { wait(250ms) }

  _ = hour.walk_alone(:stones)
  tab.reload()
  expect saved(tab) == hour and text(tab, "#clock") == words.age(hour.calf.seconds)
}

test "a nap keeps what was learned while nothing could be saved, and saves it once that's possible" {
  set_time_limit(120s)
  var hour = Hour(2)
  tab = open_with(hour)
  tab.set_storage_full(true)
  practice_quickly(tab)
  wait_for_try(tab, 4)
  tab.click("Pause")
  for _ in 0..4 { _ = hour.practice(on_grass(60)) }

  expect saved(tab) == Hour(2) and hour.calf.gait != Hour(2).calf.gait
  tab.set_storage_full(false)
  tab.click("Nap")
  hour.nap()
  expect saved(tab) == hour
}

test "catching the calf with the sling spoils its walk alone" {
  hour = well_taught()
  tab = open_with(hour)
  tab.click("Let go")
  wait(4s)
  tab.type("Sling height", "70")
  wait(5s)
  expect saved(tab) == hour and doing(tab).contains("is waiting")

  tab.click("Let go")
  wait(8s)
  expect news(tab).starts_with("On its own: reached the bottle in ")
}

test "after a reload, the sling is where the calf last learned something" {
  tab = open_with(after_letting_go(well_taught(), :mud))
  expect tab.value("Sling height") == "36" and tab.attribute("Grass", "aria-pressed") == "true"
}

test "a new calf comes only once that's confirmed" {
  hour = well_taught()
  tab = open_with(hour)
  tab.click("Practice")
  tab.click("New calf")
  wait(10s)
  tab.click("Stay with Kito")
  expect saved(tab) == hour

  say_yes(tab)
  expect text(tab, "#clock") == "0:00 of 60:00" and tab.value("Sling height") == "60"
  expect saved(tab)?.diary == [] and doing(tab).contains("is waiting")
}

test "a save that can't be read gives a newborn" {
  tab = open_slowly()
  reload_with(tab, "hour", `{"calf":{"seed":1,"gait":{"tempo":900}}}`)
  let_fall(tab)
  expect news(tab) == "On its own: fell at the start."
}

test "the calf goes on learning when nothing can be saved" {
  tab = open_slowly()
  tab.set_storage_full(true)
  practice_quickly(tab)
  wait(3s)
  expect news(tab).starts_with("Try 3 ") and saved(tab) is none
}
