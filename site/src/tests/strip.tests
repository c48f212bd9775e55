// The strip of hoofprints, and its replays.
import test_tabs { BrowserTab, css, wait }
import ../rules/hour { Hour }
import ../words
import ./calves { after_letting_go, on_grass, train, well_taught }
import ./helpers { doing, let_fall, open_slowly, open_with, saved, text }

with test_tabs

test "the strip is empty until a walk leaves a trail, and a nap shows between two trails" {
  tab = open_slowly()
  expect text(tab, ".blank").starts_with("No prints yet.") and tab.count(css(".trail")) == 0
  let_fall(tab)
  tab.click("Nap")
  wait(5s)
  tab.click("Straw")
  let_fall(tab)

  expect text(tab, ".time") == "0:15|3:30" and text(tab, ".result") == "0.0 m|0.0 m"
  expect tab.count(css("li:nth-child(2).slept")) == 1 and tab.count(css(".blank")) == 0
  expect tab.is_visible("At 3:30 on straw, it fell at the start, unaided.")
}

// Counts the pixels of the sling's color, and of the calf's own, in a stretch of a trail.
fn inks(tab: BrowserTab, trail: Str, from_meters: F64) -> (Int, Int) {
  canvas = css("{trail} canvas")
  box = tab.bounding_box(canvas)
  bottom = box.height - 6.0 - from_meters * (box.height - 12.0) / 10.0
  pixels = List.filled_by(22, i => tab.color_at(canvas, box.width / 2.0 + 4.5, bottom - F64(i)))
  (
    pixels.count(pixel => pixel.a > 0 and pixel.b > pixel.r),
    pixels.count(pixel => pixel.a > 0 and pixel.r > pixel.b),
  )
}

test "a trail is as long as its walk, and has the sling's color only if the sling helped" {
  hour = after_letting_go(well_taught(), :grass)
  expect 200 < hour.diary[0].outcome.distance < 700 and hour.diary.last()?.outcome.distance == 1000

  tab = open_with(hour)
  (helped, own) = inks(tab, "li:last-child", 8.0)
  expect helped == 0 and own > 0

  tab.focus(words.story(hour.diary[0]))
  (early_helped, early_own) = inks(tab, "li:first-child", 0.5)
  expect early_helped > 0 and early_own == 0 and inks(tab, "li:first-child", 8.0) == (0, 0)
  expect tab.count(css(".trail")) == hour.diary.size and tab.count(css(".unaided")) == 1
}

test "a trail isn't marked as unaided if the sling so much as touched the calf" {
  set_time_limit(120s)
  var hour = well_taught()
  while hour.calf.tries < 150 and hour.diary.last()?.outcome.sling_percent != 1 {
    _ = train(edit hour, 22, 1)
  }

  touched = hour.diary.last() else panic("it has no trails")
  expect touched.outcome.sling_percent == 1
  tab = open_with(hour)
  expect tab.count(css("li:last-child > .trail")) == 1
  expect tab.count(css("li:last-child > .unaided")) == 0
  expect words.story(touched).ends_with("with 1% on the sling.")
}

test "a replay shows its own ground, changes nothing, and leaves the keeper's choices alone" {
  var hour = Hour(2)
  _ = hour.walk_alone(:mud)
  _ = hour.practice(on_grass(60))
  tab = open_with(hour)
  tab.click("Practice")
  tab.click("At 0:15 on mud, it fell at the start, unaided.")
  wait(500ms)
  expect doing(tab) == "Replay. At 0:15 on mud, it fell at the start, unaided."
  bottom = tab.bounding_box(css("#paddock")).height - 3.0
  expect [40.0, 90.0, 140.0].any(x => tab.color_at(css("#paddock"), x, bottom).r == 0x6a)

  wait(4s)
  expect doing(tab).contains("is waiting") and saved(tab) == hour
  expect tab.attribute("Grass", "aria-pressed") == "true" and tab.value("Sling height") == "60"
}

test "a replay owns up if the sling is moved, and still changes nothing" {
  hour = after_letting_go(Hour(2), :mud)
  tab = open_with(hour)
  tab.click(css(".trail"))
  tab.type("Sling height", "90")
  expect doing(tab) == "The sling moved, so this is no longer how it went."
  wait(3s)
  expect doing(tab).contains("is waiting") and saved(tab) == hour
}

test "choosing a trail on a phone brings the calf back into view" {
  tab = open_slowly()
  tab.resize(390, 600)
  let_fall(tab)
  tab.focus(css(".trail"))
  expect tab.bounding_box(css("#paddock")).y < -100.0
  tab.press("enter")
  wait(1s)
  expect tab.bounding_box(css("#paddock")).y > -1.0 and doing(tab).starts_with("Replay.")
}

test "whatever a tooltip says can be found without a mouse" {
  tab = open_with(well_taught())
  legend = tab.texts(css(".legend li"))

  // The keyboard brings up the tooltip of a button, but can't reach any other.
  unreachable = tab.count(css("[data-tip]:not(button)"))
  explained = legend.sum(label => tab.count(css("[data-tip='{label}']:not(button)")))
  expect unreachable > 0 and explained == unreachable
}
