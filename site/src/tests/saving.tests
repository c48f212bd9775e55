// What the page saves, and what a reload brings back.
import test_tabs { wait }
import ../words
import ./calves { after_letting_go, aged, on_grass, well_taught }
import ./helpers { news, open_slowly, open_with, practice_quickly, saved, text, wait_for_try }

with test_tabs

test "at any age, a nap, a try and a walk alone each save just what the rules give" {
  set_time_limit(120s)
  var hour = aged(well_taught(), each(0, 3700, 11000))
  tab = open_with(hour)
  tab.click("Nap")
  hour.nap()
  expect saved(tab) == hour

  practice_quickly(tab)
  wait_for_try(tab, hour.calf.tries + 1)
  _ = hour.practice(on_grass(36))
  expect saved(tab) == hour

  tab.click("Stones")
  tab.click("Let go")
  while not news(tab).starts_with("On its own") { wait(250ms) }

  _ = hour.walk_alone(:stones)
  tab.reload()
  expect saved(tab) == hour and text(tab, "#clock") == words.age(hour.calf.seconds)
}

test "after a reload, the sling is where the calf last learned something" {
  tab = open_with(after_letting_go(well_taught(), :mud))
  expect tab.value("Sling height") == "36" and tab.attribute("Grass", "aria-pressed") == "true"
}

test "the calf goes on learning when nothing can be saved" {
  tab = open_slowly()
  tab.set_storage_full(true)
  practice_quickly(tab)
  wait(3s)
  expect news(tab).starts_with("Try 3 ") and saved(tab) is none
}
