// What the canvas shows, going by its pixels.
import test_tabs { BrowserTab, css, open_tab, wait }
import ../rules/hour { Hour }
import ../rules/walk { outcome_of }
import ../words
import ./calves { herd_of_neema, on_grass, well_taught }
import ./helpers { doing, open_with, open_with_herd }

with test_tabs

const fur = (0xd9, 0x92, 0x4a)
const member_fur = (0x6f, 0x7f, 0xb3)
const name_tag = (0x4c, 0x59, 0x85)
const sling = (0x1f, 0x7a, 0x80)
const marker = (0xd9, 0x82, 0x2f)

// The color at a point that's given in meters, ahead of the calf's middle and above the ground.
fn color(tab: BrowserTab, ahead: F64, up: F64) -> (Int, Int, Int) {
  box = tab.bounding_box(css("#paddock"))
  meter = box.height / 2.1
  pixel = tab.color_at(css("#paddock"), 0.42 * box.width + ahead * meter, (1.74 - up) * meter)
  (pixel.r, pixel.g, pixel.b)
}

// The map is three tenths of the picture's width, and ends 0.2 m from its edge.
fn is_marked_at(tab: BrowserTab, centimeters: Int) -> Bool {
  box = tab.bounding_box(css("#paddock"))
  width = 2.1 * box.width / box.height
  still_to_go = 1.0 - F64(centimeters) / 1000.0
  color(tab, 0.58 * width - 0.2 - 0.3 * width * still_to_go, 1.59) == marker
}

test "the track is drawn in the ground that's chosen" {
  tab = open_tab("/")
  for (label, red) in [("Mud", 0x6a), ("Straw", 0xcf), ("Stones", 0x8f), ("Grass", 0x74)] {
    tab.click(label)
    wait(100ms)
    bottom = tab.bounding_box(css("#paddock")).height - 3.0
    expect [40.0, 90.0, 140.0].any(x => tab.color_at(css("#paddock"), x, bottom).r == red)
    expect tab.attribute(label, "aria-pressed") == "true"
  }
}

test "a newborn stands in its sling, and sinks to the ground when that's taken off" {
  tab = open_with(Hour(2))
  tab.type("Sling height", "80")
  wait(2s)
  expect color(tab, -0.26, 0.59) == fur and color(tab, 0.04, 0.59) == sling

  tab.type("Sling height", "0")
  wait(2s)
  expect color(tab, -0.26, 0.59) != fur and color(tab, 0.04, 0.59) != sling
  expect color(tab, -0.26, 0.15) == fur and color(tab, 0.04, 0.15) != sling
}

test "the map shows how far the calf got, and the tag shows the verdict" {
  set_time_limit(120s)
  var hour = Hour(2)
  for _ in 0..each(0, 1, 2) { _ = hour.practice(on_grass(60)) }

  tried = outcome_of(hour.calf.next_gait(), on_grass(60))
  is_better = tried.score() > outcome_of(hour.calf.gait, on_grass(60)).score()
  tab = open_with(hour)
  tab.click("Practice")
  expect doing(tab) == "Trying {words.difference(hour.calf.gait, hour.calf.next_gait())}."
  wait(9s)
  expect is_marked_at(tab, tried.distance)
  expect color(tab, 0.7, 1.43) == (if is_better { (0x3f, 0x7d, 0x2c) } else { (0x7a, 0x6a, 0x5c) })
}

test "a replay walks the gait that the calf had then" {
  hour = well_taught()
  tab = open_with(hour)
  tab.click(words.story(hour.diary[0]))
  wait(9s)
  expect is_marked_at(tab, hour.diary[0].outcome.distance) and not is_marked_at(tab, 1000)
}

// Whether a color is anywhere on an upright line through the picture.
fn is_seen(tab: BrowserTab, wanted: (Int, Int, Int), ahead: F64) -> Bool {
  List.filled_by(24, i => 0.1 + 0.05 * F64(i)).any(up => color(tab, ahead, up) == wanted)
}

test "a race begins side by side, and the picture follows a member that outlasts the calf" {
  set_time_limit(120s)
  tab = open_with_herd(Hour(100), herd_of_neema())
  expect not is_seen(tab, member_fur, -0.2)
  tab.click("Race Neema 1")
  wait(500ms)
  expect [fur, member_fur, name_tag].all(wanted => is_seen(tab, wanted, -0.2))

  // The member is now in the middle, with the bottle's post just ahead of it.
  wait(5s)
  expect [member_fur, name_tag].all(wanted => is_seen(tab, wanted, -0.2))
  expect not is_seen(tab, fur, -0.2) and is_marked_at(tab, 0)
  expect List
    .filled_by(20, i => 0.5 + 0.03 * F64(i))
    .any(ahead => color(tab, ahead, 0.5) == (0x6b, 0x4a, 0x2e))
}
