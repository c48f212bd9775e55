// A walk with no sling.
import test_tabs { wait }
import ./calves { well_taught }
import ./helpers { doing, let_fall, news, open_slowly, open_with, saved, text }

with test_tabs

test "a newborn that's let go falls, and then waits in its sling again" {
  tab = open_slowly()
  tab.click("Practice")
  tab.click("Let go")
  expect tab.is_disabled("Let go")
  wait(4s)
  expect news(tab) == "On its own: fell at the start." and text(tab, "#energy") == "94%"
  expect doing(tab).contains("is waiting") and tab.value("Sling height") == "60"
}

test "a calf that's picked up after a walk alone isn't said to have no sling" {
  tab = open_slowly()
  let_fall(tab)
  expect doing(tab).starts_with("No sling.")
  tab.type("Sling height", "90")
  expect doing(tab).ends_with("is back in the sling.")
  expect news(tab) == "On its own: fell at the start."
}

test "catching the calf with the sling spoils its walk alone" {
  hour = well_taught()
  tab = open_with(hour)
  tab.click("Let go")
  wait(4s)
  tab.type("Sling height", "70")
  wait(5s)
  expect saved(tab) == hour and doing(tab).contains("is waiting")

  tab.click("Let go")
  wait(8s)
  expect news(tab).starts_with("On its own: reached the bottle in ")
}
