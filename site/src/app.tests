import test_tabs { open_tab, role }

with test_tabs

test "the page has its title" {
  tab = open_tab("/")
  expect tab.title() == "Over the Fence to Tuesday"
  expect tab.is_visible(role(:img, "Over the Fence to Tuesday"))
}
