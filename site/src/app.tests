import test_tabs { open_tab, role }

with test_tabs

test "the page has its title" {
  tab = open_tab("/")
  expect tab.title() == "Over the Fence to Tuesday"
  expect tab.is_visible(role(:img, "Over the Fence to Tuesday"))
}

test "the comic opens with last Tuesday's ball coming down" {
  tab = open_tab("/")
  expect tab.is_visible(
    role(:img, "Pip: I threw that a WEEK ago. It's still spinning! (No harm done)")
  )
}
