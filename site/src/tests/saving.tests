import json
import test_tabs { BrowserTab, css, wait }
import ../rules/ground { Ground }
import ../rules/hour { Hour }
import ../rules/walk { Conditions }
import ../words
import ./calves { after_letting_go, fallen, on_grass, trained, well_taught }
import ./helpers {
  doing, let_fall, let_fall_unsaved, members, news, open_slowly, open_with, practice_quickly,
  reload_with, saved, say_yes, store_hour, text, toast, wait_for_try,
}

with test_tabs

test "the page learns, says and saves just what the rules give, at any speed" {
  set_time_limit(120s)
  var hour = Hour(2)
  tab = open_with(hour)
  tab.type("Sling height", "75")
  tab.click("Mud")
  tab.click(each("3×", "10×"))
  tab.click("Practice")
  for number in 1..=5 {
    wait_for_try(tab, number)
    verdict = hour.practice(Conditions { support: 75, ground: :mud }) else panic("it's worn out")
    word = if verdict.tried.score() > verdict.usual.score() { "kept" } else { "dropped" }
    tried = "{words.how_far(verdict.tried)}, with {verdict.tried.sling_percent}% on the sling"
    expect news(tab) == "Try {number} {word}: {tried}. The old gait {words.how_far(verdict.usual)}."
  }

  expect saved(tab) == hour and text(tab, "#clock") == "1:15 of 60:00"
  expect 0 < hour.diary.size < 5
}

test "a try is judged on the ground and in the sling that were chosen" {
  set_time_limit(120s)
  (ground, support) = each((Ground.stones, 100), (Ground.straw, 47))
  var hour = Hour(2)
  tab = open_with(hour)
  tab.click(ground.label)
  tab.type("Sling height", "{support}")
  practice_quickly(tab)
  wait_for_try(tab, 1)
  verdict = hour.practice(Conditions { support, ground }) else panic("it's worn out")
  expect news(tab).contains("{words.how_far(verdict.tried)}, {words.how_helped(verdict.tried)}.")
  expect saved(tab) == hour
}

test "a nap moves the clock on by three minutes, and the calf walks as well as before" {
  var hour = Hour(2)
  for _ in 0..4 { _ = hour.practice(on_grass(60)) }

  tab = open_with(hour)
  tab.double_click("Nap")
  expect text(tab, "#clock") == "4:00 of 60:00" and tab.count(css(".nap")) == 1
  (bar, nap) = (tab.bounding_box(css(".hour")), tab.bounding_box(css(".nap")))
  expect (nap.x - bar.x).is_near(bar.width / 60.0, 0.1) and nap.width.is_near(bar.width / 20.0, 0.1)
  expect tab.bounding_box(css(".spent")).width.is_near(bar.width / 15.0, 0.1)
  expect saved(tab)?.calf.gait == hour.calf.gait and hour.calf.gait != Hour(2).calf.gait
}

// Passes the time in walks alone and naps, and ends with a calf that could do with another nap.
fn aged(take hour: Hour, seconds: Int) -> Hour {
  while hour.calf.seconds < seconds {
    hour.nap()
    _ = hour.walk_alone(:grass)
  }

  hour
}

test "at any age, a nap, a try and a walk alone each save just what the rules give" {
  set_time_limit(120s)
  var hour = aged(well_taught(), each(0, 3700, 11000))
  tab = open_with(hour)
  tab.click("Nap")
  hour.nap()
  expect saved(tab) == hour

  practice_quickly(tab)
  wait_for_try(tab, hour.calf.tries + 1)
  _ = hour.practice(on_grass(36))
  expect saved(tab) == hour

  tab.click("Stones")
  tab.click("Let go")
  while not news(tab).starts_with("On its own") { wait(250ms) }

  _ = hour.walk_alone(:stones)
  tab.reload()
  expect saved(tab) == hour and text(tab, "#clock") == words.age(hour.calf.seconds)
}

test "a nap keeps what was learned while nothing could be saved, and saves it once that's possible" {
  set_time_limit(120s)
  var hour = Hour(2)
  tab = open_with(hour)
  tab.set_storage_full(true)
  practice_quickly(tab)
  wait_for_try(tab, 4)
  tab.click("Pause")
  for _ in 0..4 { _ = hour.practice(on_grass(60)) }

  expect saved(tab) == Hour(2) and hour.calf.gait != Hour(2).calf.gait
  tab.set_storage_full(false)
  tab.click("Nap")
  hour.nap()
  expect saved(tab) == hour
}

test "a nap in one tab keeps what the calf learned in another" {
  set_time_limit(120s)
  var hour = Hour(2)
  (first, second) = (open_with(hour), open_slowly())
  practice_quickly(first)
  wait_for_try(first, 4)
  second.click("Nap")
  wait(2s)
  for _ in 0..4 { _ = hour.practice(on_grass(60)) }

  hour.nap()
  expect saved(first) == hour and hour.calf.gait != Hour(2).calf.gait
  expect text(first, "#clock") == "4:00 of 60:00" and text(second, "#clock") == "4:00 of 60:00"
}

test "catching the calf with the sling spoils its walk alone" {
  hour = well_taught()
  tab = open_with(hour)
  tab.click("Let go")
  wait(4s)
  tab.type("Sling height", "70")
  wait(5s)
  expect saved(tab) == hour and doing(tab).contains("is waiting")

  tab.click("Let go")
  wait(8s)
  expect news(tab).starts_with("On its own: reached the bottle in ")
}

test "after a reload, the sling is where the calf last learned something" {
  tab = open_with(after_letting_go(well_taught(), :mud))
  expect tab.value("Sling height") == "36" and tab.attribute("Grass", "aria-pressed") == "true"
}

test "a new calf comes only once that's confirmed" {
  hour = well_taught()
  tab = open_with(hour)
  tab.click("Practice")
  tab.click("New calf")
  wait(10s)
  tab.click("Stay with Kito")
  expect saved(tab) == hour

  say_yes(tab)
  expect text(tab, "#clock") == "0:00 of 60:00" and tab.value("Sling height") == "60"
  expect saved(tab)?.diary == [] and doing(tab).contains("is waiting")
}

test "saying goodbye to one calf doesn't erase the one that another tab has brought since" {
  (first, second) = (open_with(Hour(2)), open_slowly())
  first.click("New calf")
  say_yes(second)
  let_fall(second)
  newcomer = saved(second) else panic("nothing is saved")
  expect newcomer.diary.size == 1 and first.is_visible("Stay with Kito")

  first.click("Start again")
  expect saved(first) == newcomer
}

test "whatever is saved while the question is open, a yes replaces just the calf that it named" {
  set_time_limit(120s)

  // The calves of seeds 2 and 13 are both called Kito.
  meanwhile = fallen(each(u32(2), u32(13), u32(0)))
  tab = open_with(Hour(2))
  tab.click("New calf")
  store_hour(tab, meanwhile, is_heard: each(true, false))
  tab.click("Start again")

  now = saved(tab) else panic("nothing is saved")
  if meanwhile.calf.seed == 2 {
    expect now.calf.seed != 2
      and now == Hour(now.calf.seed, birth: 1)
      and members(tab) == ["Kito 1"]
    expect toast(tab) == "Kito had walked in another tab, so it has joined the herd."
  } else {
    expect now == meanwhile and text(tab, ".toast").contains("has already gone")
    expect members(tab) == []
  }

  expect text(tab, "#name") == now.calf.name() and tab.count(css(".trail")) == now.diary.size
}

test "parting with a calf that couldn't be saved brings up the one that another tab saved" {
  set_time_limit(120s)
  tab = open_with(Hour(2))
  let_fall_unsaved(tab)

  var pili = trained(0, [70], 4)
  store_hour(tab, pili)
  tab.click("New calf")
  expect tab.is_visible("Stay with Kito")
  tab.set_storage_full(each(false, true))
  tab.click("Start again")
  expect tab.stored(:local, "hour") == json.encode(pili)
  expect text(tab, "#name") == "Pili" and tab.value("Sling height") == "70"
  expect text(tab, ".toast").contains("another tab brought")

  tab.set_storage_full(false)
  tab.click("Let go")
  wait(2s)
  _ = pili.walk_alone(:grass)
  expect saved(tab) == pili
}

// The ways for a tab to be asking about Kito, of seed 2, though something else has been saved.
table Mixup         | has_failed: Bool | is_while_asking: Bool | is_heard: Bool {
  missed            | false            | false                 | false
  overtaken         | false            | true                  | true
  failed            | true             | false                 | true
  failed_and_missed | true             | true                  | false
}

fn part_with_kito(mixup: Mixup, stored: Str?) -> BrowserTab {
  tab = open_with(Hour(2))
  if mixup.has_failed { let_fall_unsaved(tab) }
  if mixup.is_while_asking { tab.click("New calf") }
  tab.store(:local, "hour", stored, is_heard: mixup.is_heard)
  if not mixup.is_while_asking { tab.click("New calf") }
  expect tab.is_visible("Stay with Kito")
  tab.click("Start again")
  tab
}

test "in any mixup, a yes leaves a calf that it didn't name saved to the letter, and shows it" {
  set_time_limit(120s)
  var other = Hour(each(u32(13), u32(0)))
  _ = other.walk_alone(:mud)

  // The page would write this without the space.
  stored = " {json.encode(other)}"
  tab = part_with_kito(each(Mixup.all), stored)
  expect tab.stored(:local, "hour") == stored and members(tab) == []
  expect text(tab, "#name") == other.calf.name()
  expect text(tab, ".toast").contains("another tab brought")

  tab.click("Nap")
  other.nap()
  expect saved(tab) == other
}

test "in any mixup, a yes brings a newborn if the save is the named calf, unreadable or gone" {
  set_time_limit(120s)
  stored = each(some(json.encode(aged(Hour(2), 60))), some("junk"), none)
  mixup = each(Mixup.all)
  tab = part_with_kito(mixup, stored)
  now = saved(tab) else panic("nothing is saved")
  expect now.calf.seed != 2
    and now == Hour(now.calf.seed, birth: 1)
    and text(tab, "#name") == now.calf.name()

  // Kito joins if it walked in either tab, and that's news only if this one didn't know.
  walked_elsewhere = stored is some(json_text) and json_text != "junk"
  expect members(tab) == (if walked_elsewhere or mixup.has_failed { ["Kito 1"] } else { [] })
  expect tab.count(css(".toast")) == (if walked_elsewhere and not mixup.has_failed { 1 } else { 0 })
  expect tab.stored(:local, "hour.unread") == (if stored == "junk" { stored } else { none })
}

test "two tabs share one calf, and the one that hears of a try stops its own" {
  (first, second) = (open_with(Hour(2)), open_slowly())
  first.click("Practice")
  wait(1s)
  second.click("Practice")
  wait(9s)
  expect text(first, "#clock") == "0:15 of 60:00" and text(second, "#clock") == "0:15 of 60:00"
  expect first.is_visible("Pause") and second.is_visible("Practice")
}

test "a walk isn't counted for a calf that another tab has changed, even if this tab missed that" {
  set_time_limit(120s)
  taught = well_taught()
  tab = open_with(Hour(2))
  tab.click("10×")
  tab.click(each("Let go", "Practice"))
  store_hour(tab, taught, is_heard: false)
  wait(2s)
  expect saved(tab) == taught and tab.count(css(".toast")) == 0
  expect doing(tab).contains("is waiting") and text(tab, "#clock") == words.age(taught.calf.seconds)
}

test "a save that can't be read gives a newborn" {
  tab = open_slowly()
  reload_with(tab, "hour", `{"calf":{"seed":1,"gait":{"tempo":900}}}`)
  let_fall(tab)
  expect news(tab) == "On its own: fell at the start."
}

test "the calf goes on learning when nothing can be saved" {
  tab = open_slowly()
  tab.set_storage_full(true)
  practice_quickly(tab)
  wait(3s)
  expect news(tab).starts_with("Try 3 ") and saved(tab) is none
}
