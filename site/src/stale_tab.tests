// A tab that's frozen, or in the back/forward cache, doesn't hear of what other tabs save.
import test_tabs { BrowserTab, css }
import ./comic/headings
import ./rules/games { june, morning_of, whole_month }
import ./rules/month { Month, replay }
import ./testing/player { open, save_of, tally }

with test_tabs

fn save_unheard(tab: BrowserTab, month: Month) {
  tab.store(:local, "month", save_of(month), is_heard: false)
}

test "a click in a tab that was left on 3 June doesn't rub out a game that has reached the 20th" {
  tab = open(morning_of(3))
  save_unheard(tab, morning_of(20))
  tab.click("Own up (grounded 1 day)")
  tab.reload()
  expect tab.texts(css("#date")) == ["Sunday 20 June"] and tally(tab) == ["0", "19"]
}

test "that click brings the tab up to date, and the next one counts" {
  tab = open(morning_of(3))
  save_unheard(tab, morning_of(20))
  tab.click("Own up (grounded 1 day)")
  expect tab.texts(css("#date")) == ["Sunday 20 June"] and tab.is_focused(css("#date"))
  tab.click("Own up (grounded 1 day)")
  expect tally(tab) == ["0", "20"]
}

test "a tab that has missed a favour can neither rub it out nor ask it again" {
  asked = games.band_brought_over()
  tab = open(morning_of(1))
  for button in [css(".offer button"), css(".chooser .actions button:not(.primary)")] {
    open_at(tab, replay(asked.choices, 14), 14)
    save_unheard(tab, asked)
    tab.click(button)
    expect tab.stored(:local, "month") == save_of(asked) and tab.count(css(".offer")) == 0
  }

  open_at(tab, replay(asked.choices, 14), 14)
  save_unheard(tab, morning_of(20))
  tab.click(css(".offer button"))
  expect tab.stored(:local, "month") == save_of(morning_of(20)) and tab.is_focused(css("#date"))
}

// Presses a button, with whatever it takes to make that count.
fn press(tab: BrowserTab, label: Str) {
  tab.click(label)
  if tab.is_visible("Rub them out") { tab.click("Rub them out") }
}

// Opens a game on the strip of `day`, with a spot picked if there's one to pick.
fn open_at(tab: BrowserTab, month: Month, day: Int) {
  tab.store(:local, "month", save_of(month))
  tab.reload()
  tab.click(headings.heading(day))
  if tab.is_visible("Pick a spot") { tab.click(css("input[value=pond]")) }
}

// The buttons are found on the page, so a new one is tried too.
test "no button on any screen changes a game that its tab hasn't shown" {
  set_time_limit(5m)
  settled = replay(morning_of(10).choices, 9)
  screens = [(morning_of(9), 9), (settled, 9), (settled, 2), (whole_month(), 30)]
  ahead = whole_month([june(1, :phone, :pond)])
  behind = morning_of(4)
  level = replay(morning_of(10, [june(9, :clock, :lawn)]).choices, 9)
  tab = open(morning_of(1))
  var pressed = Set<Text>()
  for (shown, day) in screens {
    open_at(tab, shown, day)
    for label in tab.texts(css(".actions button")) {
      pressed.add(label)
      for newer in [ahead, behind, level] {
        open_at(tab, shown, day)
        save_unheard(tab, newer)
        press(tab, label)
        expect tab.stored(:local, "month") == save_of(newer)
      }
    }
  }

  expect ["Throw it!", "Take it back", "Next strip", "Play again from here", "Play June again"].all(
    label => pressed.has(label)
  )
}

test "a game that can't be saved isn't mistaken for a stale one" {
  tab = open(morning_of(3))
  tab.set_storage_full(true)
  for _ in 3..6 {
    tab.click("Own up (grounded 1 day)")
    tab.click("Next strip")
  }

  expect tab.texts(css("#date")) == ["Sunday 6 June"]
  tab.set_storage_full(false)
  tab.click("Own up (grounded 1 day)")
  tab.reload()
  expect tab.texts(css("#date")) == ["Sunday 6 June"] and tally(tab) == ["0", "6"]
}

test "nor is a game that's played on from a damaged or an impossible save" {
  tab = open(morning_of(1))
  for text in [`{"choices":["fly"]}`, `{"choices":[{"throw":["goose","pond"]}],"today":99}`] {
    tab.store(:local, "month", text)
    tab.reload()
    tab.click("Own up (grounded 1 day)")
    expect tab.stored(:local, "month") == `{"choices":["own_up"],"today":1,"favours":[]}`
  }
}
