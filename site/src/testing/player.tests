// What page tests do as a player.
import json
import test_tabs { BrowserTab, css, open_tab }
import ../rules/games { Throw, morning_of }
import ../rules/month { Month }
import ../story/things { Spot, Thing }

pub fn throw(tab: BrowserTab, thing: Thing, spot: Spot) {
  tab.click(css("input[value={thing.name}]"))
  tab.click(css("input[value={spot.name}]"))
  tab.click("Throw it!")
}

pub fn save_of(month: Month) -> Text {
  "\{\"choices\":{json.encode(month.choices)},\"today\":{month.today},\"favours\":{json.encode(month.favours)}}"
}

// Opens a game as it stands, with every panel finished.
pub fn open_game(month: Month) -> BrowserTab {
  tab = open_tab("/")
  tab.store(:local, "month", save_of(month))
  tab.set_reduced_motion(true)
  tab.reload()
  tab
}

// Opens a game on the morning of `today`. Pip has owned up on every turn but the given ones. The
// save is written as it was before there were favours.
pub fn open_on(today: Int, throws: [Throw]) -> BrowserTab {
  choices = morning_of(today, throws).choices
  tab = open_tab("/")
  tab.store(:local, "month", "\{\"choices\":{json.encode(choices)},\"today\":{today}}")
  tab
}

// With reduced motion, every panel is finished as soon as it's drawn.
pub fn open_still(today: Int, throws: [Throw]) -> BrowserTab {
  tab = open_on(today, throws)
  tab.set_reduced_motion(true)
  tab.reload()
  tab
}

pub fn has_panel(tab: BrowserTab, transcript: Str) -> Bool {
  tab.screen().contains("({transcript})")
}

// Gold stars, and then days grounded.
pub fn tally(tab: BrowserTab) -> List<Text> { tab.texts(css(".tally dd")) }

// Each face's count, in the page's order.
pub fn counts(tab: BrowserTab) -> List<Int> {
  tab.texts(css(".standings .count")).map(it => it.to_int() else panic("a count is a number"))
}
