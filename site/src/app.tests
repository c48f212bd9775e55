import test_tabs { open_tab }

with test_tabs

test "the page has its title" {
  tab = open_tab("/")
  expect tab.title() == "First Hour on Legs" and tab.is_visible("First Hour on Legs")
}
