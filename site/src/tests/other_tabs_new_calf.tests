// What comes of a yes to "New calf" when another tab has saved something meanwhile.
import json
import test_tabs { BrowserTab, css, wait }
import ../rules/hour { Hour }
import ./calves { aged, fallen, full_herd, held, herd_of_tamu, trained }
import ./helpers {
  let_fall, let_fall_unsaved, members, open_slowly, open_with, open_with_herd, question, raise_twin,
  saved, saved_herd, say_yes, store_herd, store_hour, text, toast,
}

with test_tabs

test "a calf that two tabs both say yes about joins once" {
  set_time_limit(120s)
  (first, second) = (open_with(fallen(100)), open_slowly())
  for tab in [first, second] { tab.click("New calf") }

  for tab in [second, first] { tab.click("Start again") }

  expect members(first) == ["Tamu 1"] and text(first, "#name") == text(second, "#name")
  expect toast(first).contains("has already gone")
}

test "saying goodbye to one calf doesn't erase the one that another tab has brought since" {
  (first, second) = (open_with(Hour(2)), open_slowly())
  first.click("New calf")
  say_yes(second)
  let_fall(second)
  newcomer = saved(second) else panic("nothing is saved")
  expect newcomer.diary.size == 1 and first.is_visible("Stay with Kito")

  first.click("Start again")
  expect saved(first) == newcomer
}

test "whatever is saved while the question is open, a yes replaces just the calf that it named" {
  set_time_limit(120s)

  // The calves of seeds 2 and 13 are both called Kito.
  meanwhile = fallen(each(u32(2), u32(13), u32(0)))
  tab = open_with(Hour(2))
  tab.click("New calf")
  store_hour(tab, meanwhile, is_heard: each(true, false))
  tab.click("Start again")

  now = saved(tab) else panic("nothing is saved")
  if meanwhile.calf.seed == 2 {
    expect now.calf.seed != 2
      and now == Hour(now.calf.seed, birth: 1)
      and members(tab) == ["Kito 1"]
    expect toast(tab) == "Kito had walked in another tab, so it has joined the herd."
  } else {
    expect now == meanwhile and text(tab, ".toast").contains("has already gone")
    expect members(tab) == []
  }

  expect text(tab, "#name") == now.calf.name() and tab.count(css(".trail")) == now.diary.size
}

test "nobody leaves unnamed when the calf walks, or the herd changes, behind the question" {
  set_time_limit(120s)
  var changed = full_herd()
  changed.join(fallen(0))
  (hour, herd, leaver) = each((Hour(100), full_herd(), "Tamu 2"), (fallen(100), changed, "Pili 13"))
  tab = open_with_herd(hour, full_herd())
  tab.click("New calf")
  is_heard = each(true, false)
  store_hour(tab, fallen(100), is_heard: is_heard)
  store_herd(tab, herd, is_heard: is_heard)
  tab.click("Start again")
  expect saved(tab) == fallen(100) and saved_herd(tab) == herd
  expect toast(tab) == "Nobody has joined the herd, since {leaver} would now have to leave it."

  tab.click("New calf")
  expect question(tab).ends_with("so {leaver} will leave it.")
  tab.click("Start again")
  expect saved_herd(tab).joined == herd.joined + 1 and not members(tab).has(leaver)
}

test "a yes about a calf doesn't apply to the twin that another tab has raised since" {
  set_time_limit(120s)
  (first, second) = (open_with(held(100, 30, :grass)), open_slowly())
  first.click("New calf")
  say_yes(second)
  raise_twin(second, "Tamu 1")
  let_fall(second)
  first.click("Start again")
  for tab in [first, second] {
    expect text(tab, "#name") == "Tamu" and text(tab, "#clock") == "0:15 of 60:00"
    expect text(tab, ".member") == "Tamu 1"
  }

  expect toast(first).contains("has already gone")
}

test "a yes about one twin doesn't apply to another of the same member" {
  set_time_limit(120s)
  (first, second) = (open_with_herd(Hour(2), herd_of_tamu()), open_slowly())
  raise_twin(first, "Tamu 1")
  first.click("New calf")
  raise_twin(second, "Tamu 1")
  younger = saved(second)
  first.click("Start again")
  expect saved(first) == younger and toast(first).contains("has already gone")
}

test "parting with a calf that couldn't be saved brings up the one that another tab saved" {
  set_time_limit(120s)
  tab = open_with(Hour(2))
  let_fall_unsaved(tab)

  var pili = trained(0, [70], 4)
  store_hour(tab, pili)
  tab.click("New calf")
  expect tab.is_visible("Stay with Kito")
  tab.set_storage_full(each(false, true))
  tab.click("Start again")
  expect tab.stored(:local, "hour") == json.encode(pili)
  expect text(tab, "#name") == "Pili" and tab.value("Sling height") == "70"
  expect text(tab, ".toast").contains("another tab brought")

  tab.set_storage_full(false)
  tab.click("Let go")
  wait(2s)
  _ = pili.walk_alone(:grass)
  expect saved(tab) == pili
}

// The ways for a tab to be asking about Kito, of seed 2, though something else has been saved.
table Mixup         | has_failed: Bool | is_while_asking: Bool | is_heard: Bool {
  missed            | false            | false                 | false
  overtaken         | false            | true                  | true
  failed            | true             | false                 | true
  failed_and_missed | true             | true                  | false
}

fn part_with_kito(mixup: Mixup, stored: Str?) -> BrowserTab {
  tab = open_with(Hour(2))
  if mixup.has_failed { let_fall_unsaved(tab) }
  if mixup.is_while_asking { tab.click("New calf") }
  tab.store(:local, "hour", stored, is_heard: mixup.is_heard)
  if not mixup.is_while_asking { tab.click("New calf") }
  expect tab.is_visible("Stay with Kito")
  tab.click("Start again")
  tab
}

test "in any mixup, a yes leaves a calf that it didn't name saved to the letter, and shows it" {
  set_time_limit(120s)
  var other = Hour(each(u32(13), u32(0)))
  _ = other.walk_alone(:mud)

  // The page would write this without the space.
  stored = " {json.encode(other)}"
  tab = part_with_kito(each(Mixup.all), stored)
  expect tab.stored(:local, "hour") == stored and members(tab) == []
  expect text(tab, "#name") == other.calf.name()
  expect text(tab, ".toast").contains("another tab brought")

  tab.click("Nap")
  other.nap()
  expect saved(tab) == other
}

test "in any mixup, a yes brings a newborn if the save is the named calf, unreadable or gone" {
  set_time_limit(120s)
  stored = each(some(json.encode(aged(Hour(2), 60))), some("junk"), none)
  mixup = each(Mixup.all)
  tab = part_with_kito(mixup, stored)
  now = saved(tab) else panic("nothing is saved")
  expect now.calf.seed != 2
    and now == Hour(now.calf.seed, birth: 1)
    and text(tab, "#name") == now.calf.name()

  // Kito joins if it walked in either tab, and that's news only if this one didn't know.
  walked_elsewhere = stored is some(json_text) and json_text != "junk"
  expect members(tab) == (if walked_elsewhere or mixup.has_failed { ["Kito 1"] } else { [] })
  expect tab.count(css(".toast")) == (if walked_elsewhere and not mixup.has_failed { 1 } else { 0 })
  expect tab.stored(:local, "hour.unread") == (if stored == "junk" { stored } else { none })
}
