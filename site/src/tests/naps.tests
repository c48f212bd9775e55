// What a nap changes, and what it keeps.
import test_tabs { css, wait }
import ../rules/hour { Hour }
import ./calves { on_grass }
import ./helpers {
  doing, news, open_slowly, open_with, practice_quickly, saved, text, wait_for_try,
}

with test_tabs

test "a nap moves the clock on by three minutes, and the calf walks as well as before" {
  var hour = Hour(2)
  for _ in 0..4 { _ = hour.practice(on_grass(60)) }

  tab = open_with(hour)
  tab.double_click("Nap")
  expect text(tab, "#clock") == "4:00 of 60:00" and tab.count(css(".nap")) == 1
  (bar, nap) = (tab.bounding_box(css(".hour")), tab.bounding_box(css(".nap")))
  expect (nap.x - bar.x).is_near(bar.width / 60.0, 0.1) and nap.width.is_near(bar.width / 20.0, 0.1)
  expect tab.bounding_box(css(".spent")).width.is_near(bar.width / 15.0, 0.1)
  expect saved(tab)?.calf.gait == hour.calf.gait and hour.calf.gait != Hour(2).calf.gait
}

test "a worn-out calf does nothing until it has napped, and then goes back to practice" {
  tab = open_slowly()
  expect tab.is_disabled("Nap")
  tab.type("Sling height", "0")
  practice_quickly(tab)
  wait(6s)

  // Each fall on grass takes 6% of its energy.
  expect news(tab).starts_with("Try 17 dropped") and text(tab, "#energy") == "0%"
  expect doing(tab).contains("is worn out")
    and tab.is_disabled("Practice")
    and tab.is_disabled("Let go")

  tab.click("Nap")
  tab.click("Straw")
  tab.type("Sling height", "70")
  expect doing(tab).contains("is napping")
    and text(tab, "#energy") == "100%"
    and tab.is_disabled("Nap")
  wait(1.75s)
  expect doing(tab).starts_with("Trying ")
}

test "a nap keeps what was learned while nothing could be saved, and saves it once that's possible" {
  set_time_limit(120s)
  var hour = Hour(2)
  tab = open_with(hour)
  tab.set_storage_full(true)
  practice_quickly(tab)
  wait_for_try(tab, 4)
  tab.click("Pause")
  for _ in 0..4 { _ = hour.practice(on_grass(60)) }

  expect saved(tab) == Hour(2) and hour.calf.gait != Hour(2).calf.gait
  tab.set_storage_full(false)
  tab.click("Nap")
  hour.nap()
  expect saved(tab) == hour
}
