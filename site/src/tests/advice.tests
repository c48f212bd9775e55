// What the advice under the picture says.
import test_tabs { BrowserTab, css, wait }
import ./calves { held, leaner_before_its_trial, let_go_at_forty, muddied }
import ./helpers { let_go, news, open_slowly, open_with, text }

with test_tabs

fn advice(tab: BrowserTab) -> Text { text(tab, "#advice") }

test "the advice follows the sling" {
  tab = open_slowly()
  expect advice(tab).starts_with("Press Practice.")
  tab.type("Sling height", "0")
  tab.click("Practice")
  wait(1s)
  expect advice(tab).contains("Raise the sling")
  tab.type("Sling height", "100")
  expect advice(tab).contains("Lower the sling")
}

test "the first try isn't asked for while it's on, and the pale calf is named only while it's there" {
  tab = open_slowly()
  expect advice(tab).starts_with("Press Practice.") and news(tab) == ""
  caption = tab.bounding_box(css("figcaption"))

  tab.click("Practice")
  wait(1s)
  expect advice(tab)
    == "The calf tries small changes to its gait, and keeps those that get it farther."
  expect news(tab).starts_with("The pale calf ") and tab.bounding_box(css("figcaption")) == caption

  tab.click(each("Pause", "Let go"))
  expect advice(tab).starts_with("Press Practice.") and news(tab) == ""
}

test "a carried calf that could get there alone is told what practice can cost it" {
  set_time_limit(120s)
  tab = open_with(held(104, 85, :mud))
  expect tab.value("Sling height") == "85" and tab.attribute("Mud", "aria-pressed") == "true"
  expect advice(tab)
    == "It can get to the bottle without you, but here the sling is doing the work, and practice "
      + "can cost it that. Lower the sling."

  tab.click("Grass")
  let_go(tab)
  expect news(tab) == "On its own: reached the bottle in 6.70 s."
}

test "a carried calf that has lost the knack is warned about its legs" {
  set_time_limit(120s)
  tab = open_with(leaner_before_its_trial())
  expect tab.value("Sling height") == "95"
  expect advice(tab)
    == "The sling is doing the work, so loose legs win, and they won’t hold it up alone. "
      + "Lower the sling."
}

test "a runner that has Mudlark is sent only over stones" {
  set_time_limit(120s)
  tab = open_with(muddied())
  expect advice(tab) == "It has run! Now see whether it can reach the bottle alone over stones."
}

test "a runner is sent to both grounds, and only through mud once it's Sure-footed" {
  set_time_limit(120s)
  tab = open_with(let_go_at_forty(105))
  tab.type("Sling height", "0")
  expect advice(tab)
    == "It has run! Now see whether it can reach the bottle alone over stones, and through mud."

  tab.click("Stones")
  let_go(tab)
  expect news(tab) == "On its own: reached the bottle in 4.85 s."
  expect text(tab, ".met b").contains("Sure-footed")
  expect advice(tab) == "It has run! Now see whether it can reach the bottle alone through mud."
}
