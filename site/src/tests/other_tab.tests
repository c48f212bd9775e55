// What another tab's doings do to this one's sling and ground.
import test_tabs { BrowserTab, css, wait }
import ../rules/hour { Hour, hold, muddied }
import ./helpers { doing, open_slowly, open_with, text }

with test_tabs

fn sling_and_ground(tab: BrowserTab) -> Text {
  "{tab.value("Sling height")} {text(tab, ".grounds [aria-pressed=true]")}"
}

test "a nap in another tab stops a gait on its way back, and leaves the trail's sling and offer" {
  set_time_limit(120s)
  first = open_with(hold(hold(Hour(104), 30, :grass, until: 2400), 95, :grass, until: 3300))
  second = open_slowly()
  first.click(css(".trail[aria-label^='At 33:15 ']"))
  first.click("Bring this gait back")
  wait(1s)
  second.click("Nap")
  expect sling_and_ground(first) == "30 Grass" and text(first, "#clock") == "58:00 of 60:00"
  expect text(first, "#offer-trail") == "Trail of 33:15" and doing(first) == "Neema is waiting."
}

test "a nap in another tab leaves the sling and the ground of a calf that's waiting" {
  set_time_limit(120s)
  (first, second) = (open_with(muddied()), open_slowly())
  first.click("Stones")
  first.type("Sling height", "100")
  second.click("Nap")
  expect sling_and_ground(first) == "100 Stones" and text(first, "#clock") == "58:00 of 60:00"
}
