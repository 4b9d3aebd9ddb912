// Playing a day, going back, and keeping the game.
import test_tabs { becomes_true, css, open_tab, role }
import ./rules/games { june, morning_of }
import ./testing/player { counts, has_panel, open, tally, throw }

with test_tabs

test "the page has its title" {
  tab = open_tab("/")
  expect tab.title() == "Over the Fence to Tuesday"
  expect tab.is_visible(role(:img, "Over the Fence to Tuesday"))
}

test "the comic opens with last Tuesday's ball coming down" {
  tab = open_tab("/")
  expect tab.is_visible(
    role(:img, "Pip: I threw that a WEEK ago. It's still spinning! (No harm done)")
  )
}

test "the report card goes up on Tuesday, and the dog eats it a week later" {
  set_time_limit(120s)
  tab = open_tab("/")
  expect tab.is_disabled("Pick a spot")
  expect tab.texts(css(".spots b")) == ["Nobody", "Biscuit's hole", "Mum's yoga", "Rory's band"]
  throw(tab, :report_card, :roses)
  expect has_panel(tab, "Mum: Nothing at all? How restful.")
  for _ in 2..=7 {
    tab.click("Next strip")
    tab.click("Own up (grounded 1 day)")
  }

  expect tally(tab) == ["0", "6"]
  tab.click("Next strip")
  expect tab.texts(css("#date")) == ["Tuesday 8 June"] and tab.is_focused(css("#date"))
  expect has_panel(tab, "Biscuit's hole. Biscuit: Burp. (What report card?) (1 gold star)")
  expect tally(tab) == ["1", "6"]
}

test "the first week goes as the README says" {
  set_time_limit(120s)
  tab = open_tab("/")
  expect tab.texts(css(".spots small"))[1] == "Fetches what spins. Eats homework."
  throw(tab, :report_card, :roses)
  expect has_panel(tab, "Mum: Nothing at all? How restful.")
  tab.click("Next strip")
  expect tab.texts(css(".spots small"))[1] == "It hasn't rained for weeks."
  expect tab.texts(css(".things small"))[1]
    .starts_with("Dad needs it on Sunday, and will replace it.")
  throw(tab, :gnome, :roses)
  tab.click("Next strip")
  expect tab.texts(css(".spots small"))[0] == "He has never caught a living thing."
  throw(tab, :frog, :pond)
  for day in 4..=7 {
    tab.click("Next strip")
    expect has_panel(tab, "New plan for the roses: Dad's giant gnome, 11 to 13 June.") == (day == 6)
    tab.click("Own up (grounded 1 day)")
  }

  tab.click("Next strip")
  expect has_panel(tab, "Biscuit's hole. Biscuit: Burp. (What report card?) (1 gold star)")
  expect tally(tab) == ["1", "4"] and counts(tab) == [0, 0, 0, 0, 0, 0, 0, 0, 1]
  for stars in ["2", "3"] {
    tab.click("Own up (grounded 1 day)")
    tab.click("Next strip")
    expect tally(tab)[0] == stars
  }
}

test "with everything in the air, Pip can still own up" {
  tab = open(morning_of(26, [june(21, :hat, :pond), june(22, :accordion, :pond)]))
  tab.click(css("input[value=lawn]"))
  expect tab.is_disabled("Nothing left to throw")
  tab.click("Own up (grounded 1 day)")
  expect tally(tab) == ["0", "26"]
}

test "a throw can be taken back on its own day, and outlasts a reload" {
  tab = open_tab("/")
  throw(tab, :report_card, :roses)
  tab.click("Take it back")
  throw(tab, :phone, :patio)
  tab.reload()
  expect has_panel(tab, "Mum: I could have sworn that it rang.")
  tab.click("Next strip")
  expect not tab.is_visible("Take it back") and tab.is_disabled("Pick a spot")
}

test "two tabs share one game, and a half-made choice doesn't carry into another scrape" {
  (first, second) = (open_tab("/"), open_tab("/"))
  second.click(css("input[value=lawn]"))
  throw(first, :phone, :patio)
  first.click("Next strip")
  expect second.texts(css("#date")) == ["Wednesday 2 June"] and second.is_disabled("Pick a spot")
}

test "reading an old strip changes nothing, and later ones stay shut" {
  tab = open(morning_of(9, [june(1, :report_card, :roses), june(2, :ball, :pond)]))
  expect tab.texts(css(".archive .lucky")) == ["8"]
    and tab.texts(css(".archive .disaster")) == ["9"]
  expect tab.is_disabled("Thursday 10 June")
  tab.click("Tuesday 1 June")
  expect has_panel(tab, "Mum: Nothing at all? How restful.") and not tab.is_visible("Pick a spot")
  tab.click("Next strip")
  expect tab.texts(css("#date")) == ["Wednesday 2 June"]
  tab.click("Back to today")
  expect tab.texts(css("#date")) == ["Wednesday 9 June"] and tally(tab) == ["1", "8"]
}

test "playing again from a day asks first, and keeps what came before it" {
  tab = open(morning_of(9, [june(1, :report_card, :roses), june(2, :ball, :pond)]))
  tab.click("Wednesday 2 June")
  tab.click("Play again from here")
  tab.press("escape")
  expect tally(tab) == ["1", "8"]
  tab.click("Play again from here")
  tab.click("Rub them out")
  expect tally(tab) == ["0", "0"] and tab.is_visible("Pick a spot")
  expect tab.texts(css(".arrivals b")) == ["The report card, secret"]
}

test "playing again from a day that another tab has rubbed out doesn't turn the page" {
  (first, second) = (open(morning_of(9)), open_tab("/"))
  first.click("Monday 7 June")
  first.click("Play again from here")
  second.click("Wednesday 2 June")
  second.click("Play again from here")
  second.click("Rub them out")
  throw(second, :ball, :pond)
  first.click("Rub them out")
  expect second.texts(css("#date")) == ["Wednesday 2 June"] and second.is_visible("Take it back")
}

test "a double click throws once, and doesn't skip the punchline" {
  tab = open(morning_of(3, [june(1, :report_card, :roses)]))
  tab.click(css("input[value=pond]"))
  tab.double_click("Throw it!")
  expect tab.texts(css("#date")) == ["Thursday 3 June"]
  expect tab.texts(css(".arrivals b")) == ["The report card, secret", "The frog, wriggling"]
}

test "a damaged save starts a new game" {
  tab = open(morning_of(9))
  tab.store(:local, "month", "\{\"choices\":[\"fly\"]}")
  tab.reload()
  expect tab.texts(css("#date")) == ["Tuesday 1 June"]
}

test "the strip that's being read is the one that's saved" {
  tab = open(morning_of(3))
  expect tab.is_disabled("Save strip")
  tab.click("Wednesday 2 June")
  tab.click("Save strip")
  expect becomes_true(10s, () => tab.downloads().map(it => it.name) == ["over-the-fence-2.png"])
}

test "clicking about at random breaks nothing" {
  set_time_limit(180s)
  open(morning_of(21, [june(15, :wig, :lawn), june(19, :gnome, :roses)])).run_random_steps(40)
}
