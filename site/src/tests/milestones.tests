// Which walks earn a milestone, and how the page shows it.
import test_tabs { css, wait }
import ../rules/sling { Support }
import ../rules/walk { outcome_of }
import ../words
import ./calves { held, on_grass, well_taught }
import ./helpers { news, open_with, practice_quickly, text, wait_for_try }

with test_tabs

test "a walk alone earns its milestones once, and they outlast a nap and a reload" {
  hour = well_taught()
  tab = open_with(hour)
  expect tab.texts(css(".when")) == List.filled(6, "Not yet")
  tab.click("Let go")
  wait(7s)
  expect text(tab, ".toast").contains("The bottle") and tab.count(css(".toast")) == 1

  wait(8s)
  tab.click("Let go")
  wait(7s)
  expect tab.count(css(".toast")) == 0

  tab.click("Nap")
  tab.reload()
  time = words.clock(hour.calf.seconds + 15)
  expect text(tab, ".when") == "{time}|{time}|{time}|Not yet|Not yet|Not yet"
}

test "a try in a slack sling earns milestones, but a point higher, where it touches, earns none" {
  set_time_limit(120s)
  hour = well_taught()
  var slack: Support = 0
  while outcome_of(hour.calf.next_gait(), on_grass(slack + 1)).is_unaided() { slack += 1 }

  expect slack > 0
  (support, help, earned) = each((slack, "unaided", 3), (slack + 1, "with 1% on the sling", 0))
  tab = open_with(hour)
  tab.type("Sling height", "{support}")
  practice_quickly(tab)
  wait_for_try(tab, hour.calf.tries + 1)
  expect news(tab).contains(" s, {help}. The old gait ")
  expect tab.count(css(".milestones .met")) == earned
  expect tab.count(css(".toast")) == min(earned, 1)
}

test "a walk to the bottle on straw earns neither milestone for hard ground" {
  set_time_limit(120s)
  tab = open_with(held(104, 85, :mud))
  tab.click("Straw")
  tab.click("Let go")
  wait(8s)
  expect news(tab) == "On its own: reached the bottle in 6.75 s."
  expect text(tab, ".met b") == "First steps|On its feet|The bottle"
}
