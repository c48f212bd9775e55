import test_tabs { css, open_tab, wait }
import ./tests/helpers { doing, let_fall, news, open_slowly, practice_quickly, text }

with test_tabs

test "the page has its title" {
  tab = open_tab("/")
  expect tab.title() == "First Hour on Legs" and tab.is_visible("First Hour on Legs")
}

test "the track is drawn in the ground that's chosen" {
  tab = open_tab("/")
  for (label, red) in [("Mud", 0x6a), ("Straw", 0xcf), ("Stones", 0x8f), ("Grass", 0x74)] {
    tab.click(label)
    wait(100ms)
    bottom = tab.bounding_box(css("#paddock")).height - 3.0
    expect [40.0, 90.0, 140.0].any(x => tab.color_at(css("#paddock"), x, bottom).r == red)
    expect tab.attribute(label, "aria-pressed") == "true"
  }
}

test "a try is judged when its walk ends, and the next begins by itself" {
  tab = open_slowly()
  tab.click("Practice")
  wait(7s)
  expect doing(tab).starts_with("Trying ") and not news(tab).starts_with("Try ")
  wait(2s)
  expect news(tab).starts_with("Try 1 ")

  tab.click("10×")
  wait(1s)
  expect news(tab).starts_with("Try 2 ")
}

test "moving the sling spoils a try, which then starts again" {
  tab = open_slowly()
  tab.click("Practice")
  wait(7s)
  trying = doing(tab)
  tab.type("Sling height", "80")
  expect doing(tab) == "The sling moved, so this walk won’t count."

  wait(8s)
  expect doing(tab) == trying and not news(tab).starts_with("Try ")
  wait(2s)
  expect news(tab).starts_with("Try 1 ")
}

test "a try doesn't count if it's paused, or if the ground changes" {
  tab = open_slowly()
  tab.click("Practice")
  wait(7s)
  tab.click("Straw")
  wait(7s)
  tab.click("Pause")
  wait(3s)
  expect doing(tab).contains("is waiting") and not news(tab).starts_with("Try ")
}

test "a newborn that's let go falls, and then waits in its sling again" {
  tab = open_slowly()
  tab.click("Practice")
  tab.click("Let go")
  expect tab.is_disabled("Let go")
  wait(4s)
  expect news(tab) == "On its own: fell at the start." and text(tab, "#energy") == "94%"
  expect doing(tab).contains("is waiting") and tab.value("Sling height") == "60"
}

test "a calf that's picked up after a walk alone isn't said to have no sling" {
  tab = open_slowly()
  let_fall(tab)
  expect doing(tab).starts_with("No sling.")
  tab.type("Sling height", "90")
  expect doing(tab).ends_with("is back in the sling.")
  expect news(tab) == "On its own: fell at the start."
}

test "a worn-out calf does nothing until it has napped, and then goes back to practice" {
  tab = open_slowly()
  expect tab.is_disabled("Nap")
  tab.type("Sling height", "0")
  practice_quickly(tab)
  wait(6s)

  // Each fall on grass takes 6% of its energy.
  expect news(tab).starts_with("Try 17 dropped") and text(tab, "#energy") == "0%"
  expect doing(tab).contains("is worn out")
    and tab.is_disabled("Practice")
    and tab.is_disabled("Let go")

  tab.click("Nap")
  tab.click("Straw")
  tab.type("Sling height", "70")
  expect doing(tab).contains("is napping")
    and text(tab, "#energy") == "100%"
    and tab.is_disabled("Nap")
  wait(1.75s)
  expect doing(tab).starts_with("Trying ")
}

test "the advice follows the sling" {
  tab = open_slowly()
  expect text(tab, "#advice").starts_with("Press Practice.")
  tab.type("Sling height", "0")
  tab.click("Practice")
  wait(1s)
  expect text(tab, "#advice").contains("Raise the sling")
  tab.type("Sling height", "100")
  expect text(tab, "#advice").contains("Lower the sling")
}

test "the first try isn't asked for while it's on, and the pale calf is named only while it's there" {
  tab = open_slowly()
  expect text(tab, "#advice").starts_with("Press Practice.") and news(tab) == ""
  caption = tab.bounding_box(css("figcaption"))

  tab.click("Practice")
  wait(1s)
  expect text(tab, "#advice")
    == "The calf tries small changes to its gait, and keeps those that get it farther."
  expect news(tab).starts_with("The pale calf ") and tab.bounding_box(css("figcaption")) == caption

  tab.click(each("Pause", "Let go"))
  expect text(tab, "#advice").starts_with("Press Practice.") and news(tab) == ""
}
