// The report's title, and the lesson under it.
import test_tabs { wait }
import ../rules/hour { Hour }
import ./calves { after_letting_go, held, hold, leaner_before_its_trial, let_go_at_forty }
import ./helpers { news, open_with, text }

with test_tabs

// The report's title, without the calf's name, and the words under it.
fn lesson(hour: Hour) -> (Text, Text) {
  tab = open_with(hour)
  tab.click("Report")
  title = text(tab, "#report-title").replace("{hour.calf.name()} ", "")
  (title, text(tab, ".report > p"))
}

test "a calf that has got to the bottle alone is judged by what its present gait can do" {
  set_time_limit(120s)
  (hour, title, moral) = each(
    (
      after_letting_go(held(103, 30, :grass), :grass),
      "Bahati can run",
      "You helped just enough, and then you got out of the way.",
    ),
    (
      after_letting_go(held(100, 30, :grass), :grass),
      "Tamu can walk to its bottle",
      "A run isn’t far off. Calves that spend longer in a low sling grow firmer, quicker legs.",
    ),
    (
      hold(let_go_at_forty(106), 0, :mud),
      "Wimbo has had a run of its own",
      "It still gets to the bottle without you, though the gait that it has now is too slow for a run.",
    ),
    (
      leaner_before_its_trial(),
      "Bahati has lost the knack",
      "It once got to the bottle by itself, but the gait that it has now can’t get there without you.",
    ),
  )
  tab = open_with(hour)
  tab.click("Report")
  expect text(tab, "#report-title") == title and text(tab, ".report > p") == moral
}

test "a calf that's carried all hour has learned to lean, though it never got to the bottle" {
  set_time_limit(120s)
  (title, moral) = lesson(each(held(100, 85, :mud), held(100, 100, :straw)))
  expect title == "has learned to lean" and moral.contains("can’t reach the bottle without you")
}

test "a calf that could get there alone is sent to a ground where it would" {
  set_time_limit(120s)
  (hour, ground) = each((held(100, 45, :mud), "grass"), (held(105, 45, :grass), "stones"))
  (title, moral) = lesson(hour)
  expect title == "has never shown what it can do"
  expect moral
    == "It has yet to reach the bottle with no help. Let go on {ground}, and it may surprise you."
}

test "a calf that stays up needs more practice, and not a higher sling" {
  set_time_limit(120s)
  (title, moral) = lesson(held(105, 20, :mud))
  expect title == "is still finding its legs"
  expect moral == "It stays up now, and needs more practice to get as far as the bottle."
}

test "a calf that has kept nothing needs a sling that's high enough" {
  set_time_limit(120s)
  (title, moral) = lesson(held(100, 10, :grass))
  expect title == "is still finding its legs"
  expect moral == "It needs a sling that’s high enough to keep it up, and plenty of practice there."
}

test "a carried calf that's let go on straw gets there, and the report follows" {
  set_time_limit(120s)
  tab = open_with(held(104, 85, :mud))
  tab.click("Report")
  expect text(tab, "#report-title") == "Neema has never shown what it can do"
  expect text(tab, ".report > p").contains("Let go on grass,")
  tab.click("Stay a little longer")

  tab.click("Straw")
  tab.click("Let go")
  wait(8s)
  expect news(tab) == "On its own: reached the bottle in 6.75 s."
  tab.click("Report")
  expect text(tab, "#report-title") == "Neema can walk to its bottle"
}
