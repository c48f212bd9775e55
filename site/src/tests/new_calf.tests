// What "New calf" asks, and what a yes does to the calf and the herd.
import json
import test_tabs { BrowserTab, css, wait }
import ../rules/hour { Hour }
import ../rules/member { Member }
import ../rules/parting { HerdSave, Joining }
import ./calves { fallen, full_herd, held, herd_of_tamu, train, well_taught }
import ./helpers {
  doing, let_fall, members, open_slowly, open_with, open_with_herd, practice_quickly, question,
  reload_with, saved, saved_herd, say_yes, text, toast,
}

with test_tabs

fn storage_of(tab: BrowserTab) -> List<(Text, Text?)> {
  tab.stored_keys(:local).map(key => (key, tab.stored(:local, key)))
}

const will_join = "Tamu will join the herd, and its hoofprints will be gone from this page."

test "a new calf comes only once that's confirmed" {
  hour = well_taught()
  tab = open_with(hour)
  tab.click("Practice")
  tab.click("New calf")
  wait(10s)
  tab.click("Stay with Kito")
  expect saved(tab) == hour

  say_yes(tab)
  expect text(tab, "#clock") == "0:00 of 60:00" and tab.value("Sling height") == "60"
  expect saved(tab)?.diary == [] and doing(tab).contains("is waiting")
}

test "a calf that has walked joins once, and a newborn doesn't join" {
  tab = open_with(fallen(100))
  tab.click("New calf")
  expect question(tab) == will_join
  tab.click("Start again")
  expect saved_herd(tab).members == [Member(fallen(100), 1)]

  name = text(tab, "#name")
  tab.click("New calf")
  expect question(tab) == "{name} hasn’t walked yet, so it won’t join the herd."
  tab.click("Start again")
  expect members(tab) == ["Tamu 1"] and tab.count(css(".toast")) == 0
}

test "the question names the member that leaves a full herd, and only a yes sends it away" {
  set_time_limit(120s)
  herd = full_herd()
  tab = open_with_herd(fallen(100), herd)
  before = storage_of(tab)
  tab.click("New calf")
  expect question(tab) == "{will_join} The herd is full, so Tamu 2 will leave it."
  tab.click("Stay with Tamu")
  expect storage_of(tab) == before

  say_yes(tab)
  after = saved_herd(tab)
  expect after.members == herd.members[..1] + herd.members[2..] + [Member(fallen(100), 13)]
  expect after.ranked().last()?.label() == "Tamu 13"

  tab.click("New calf")
  expect question(tab) == "{text(tab, "#name")} hasn’t walked yet, so it won’t join the herd."
  tab.click("Start again")
  expect saved_herd(tab) == after
}

test "a yes that can't be saved changes nothing, says why, and can be given again" {
  set_time_limit(120s)
  (hour, joined, trial) =
    each((held(104, 30, :grass), "Neema 1", "5.10 s|4.63 s|7.17 s|4.91 s"), (Hour(104), "", ""))
  tab = open_slowly()

  // This is how the page saved an hour before it had a herd.
  reload_with(tab, "hour", json.encode(hour).replace(`,"birth":0`, ""))
  expect saved(tab) == hour and tab.count(css(".trail")) == hour.diary.size
  (before, clock) = (storage_of(tab), text(tab, "#clock"))
  tab.set_storage_full(true)
  say_yes(tab)
  expect storage_of(tab) == before
    and text(tab, "#name") == "Neema"
    and text(tab, "#clock") == clock
  expect toast(tab).contains("storage is full") and text(tab, ".member") == ""

  tab.set_storage_full(false)
  say_yes(tab)
  tab.reload()
  expect text(tab, ".member") == joined
    and text(tab, ".trial") == trial
    and text(tab, "#clock") == "0:00 of 60:00"
  expect saved(tab)?.calf.seed != 104
}

test "what a calf learned while nothing could be saved outlasts a failed yes, and joins with it" {
  set_time_limit(120s)
  var hour = Hour(2)
  tab = open_with(hour)
  tab.set_storage_full(true)
  practice_quickly(tab)
  while text(tab, "#clock") != "1:00 of 60:00" { wait(250ms) }

  say_yes(tab)
  expect text(tab, "#clock") == "1:00 of 60:00" and saved(tab) == Hour(2)
  tab.set_storage_full(false)
  say_yes(tab)
  _ = train(edit hour, 60, 4)
  expect saved_herd(tab).members == [Member(hour, 1)] and hour.calf.gait != Hour(2).calf.gait

  let_fall(tab)
  expect saved(tab)?.calf.seconds == 15
}

test "a yes that was cut off between its writes has happened altogether or not at all" {
  set_time_limit(120s)
  tab = open_with(each(fallen(100), Hour(0)))
  tab.store(:local, "herd", json.encode(HerdSave {
    joining: Joining { calf: fallen(100).calf_id(), herd: herd_of_tamu() },
  }))

  tab.reload()
  say_yes(tab)
  let_fall(tab)
  name = text(tab, "#name")
  say_yes(tab)
  expect members(tab) == ["Tamu 1", "{name} 2"]
}
