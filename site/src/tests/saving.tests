// What the page saves, and what a reload brings back.
import test_tabs { wait }
import ../rules/hour { Hour }
import ../words
import ./calves { after_letting_go, aged, muddied, on_grass, well_taught }
import ./helpers {
  bring_back, choose_trail, doing, let_go, news, offer, open_slowly, open_with, practice_quickly,
  saved, say_yes, sling_and_ground, text, wait_for_try,
}

with test_tabs

test "a calf and a herd are saved as just this text, and under no other key" {
  tab = open_with(Hour(2))
  let_go(tab)
  tab.click("Nap")
  expect tab.stored_keys(:local) == ["hour"]
  expect tab.stored(:local, "hour")
    == `{"calf":{"seed":2,`
      + `"gait":{"tempo":6,"contact":84,"fore_stiffness":3,"hind_stiffness":6,"beats":[68,23,64,21]},`
      + `"tries":0,"seconds":195,"energy":100},"diary":[{"seconds":15,"kind":"alone",`
      + `"gait":{"tempo":6,"contact":84,"fore_stiffness":3,"hind_stiffness":6,"beats":[68,23,64,21]},`
      + `"conditions":{"support":0,"ground":"grass"},`
      + `"outcome":{"ending":"fell","distance":0,"ticks":34,"sling_percent":0}}],`
      + `"naps":[15],"birth":0}`

  say_yes(tab)
  expect tab.stored(:local, "herd")
    == `{"herd":{"members":[{"number":1,"seed":2,"summary":"beginner",`
      + `"gait":{"tempo":6,"contact":84,"fore_stiffness":3,"hind_stiffness":6,"beats":[68,23,64,21]},`
      + `"results":[{"ending":"fell","distance":0,"ticks":35,"sling_percent":0},`
      + `{"ending":"fell","distance":0,"ticks":34,"sling_percent":0},`
      + `{"ending":"fell","distance":0,"ticks":34,"sling_percent":0},`
      + `{"ending":"fell","distance":0,"ticks":34,"sling_percent":0}],`
      + `"lifts":[]}],"joined":1}}`
}

test "at any age, a nap, a try and a walk alone each save just what the rules give" {
  set_time_limit(120s)
  var hour = aged(well_taught(), each(0, 3700, 11000))
  tab = open_with(hour)
  tab.click("Nap")
  hour.nap()
  expect saved(tab) == hour

  practice_quickly(tab)
  wait_for_try(tab, hour.calf.tries + 1)
  _ = hour.practice(on_grass(36))
  expect saved(tab) == hour

  tab.click("Stones")
  tab.click("Let go")
  while not news(tab).starts_with("On its own") { wait(250ms) }

  _ = hour.walk_alone(:stones)
  tab.reload()
  expect saved(tab) == hour and text(tab, "#clock") == words.age(hour.calf.seconds)
}

test "after a reload, the sling is where the calf last learned something" {
  tab = open_with(after_letting_go(well_taught(), :mud))
  expect tab.value("Sling height") == "36" and tab.attribute("Grass", "aria-pressed") == "true"
}

test "the calf goes on learning when nothing can be saved" {
  tab = open_slowly()
  tab.set_storage_full(true)
  practice_quickly(tab)
  wait(3s)
  expect news(tab).starts_with("Try 3 ") and saved(tab) is none
}

test "a reload drops the offer, and takes the sling and the ground from a gait that came back" {
  set_time_limit(120s)
  tab = open_with(muddied())
  choose_trail(tab, "40:15")
  tab.reload()
  tab.press("b")
  expect offer(tab) == "" and doing(tab) == "Jua is waiting."

  bring_back(tab, "40:15")
  tab.click("Stones")
  tab.type("Sling height", "80")
  let_go(tab)
  expect news(tab) == "On its own: reached the bottle in 4.85 s."
  tab.reload()
  expect text(tab, "#clock") == "55:30 of 60:00" and text(tab, "#sling-setting") == "Off"
  expect sling_and_ground(tab) == "0 Grass"
}
