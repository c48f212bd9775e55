import test_tabs { css, open_tab, wait }

with test_tabs

test "the page has its title" {
  tab = open_tab("/")
  expect tab.title() == "First Hour on Legs" and tab.is_visible("First Hour on Legs")
}

test "the track is drawn in the ground that's chosen" {
  tab = open_tab("/")
  for (label, red) in [("Mud", 0x6a), ("Straw", 0xcf), ("Stones", 0x8f), ("Grass", 0x74)] {
    tab.click(label)
    wait(100ms)
    bottom = tab.bounding_box(css("#paddock")).height - 3.0
    expect [40.0, 90.0, 140.0].any(x => tab.color_at(css("#paddock"), x, bottom).r == red)
    expect tab.attribute(label, "aria-pressed") == "true"
  }
}
