// What page tests do as a player.
import json
import test_tabs { BrowserTab, css, open_blank_tab }
import ../rules/month { Month }
import ../story/things { Spot, Thing }

pub fn throw(tab: BrowserTab, thing: Thing, spot: Spot) {
  tab.click(css("input[value={thing.name}]"))
  tab.click(css("input[value={spot.name}]"))
  tab.click("Throw it!")
}

pub fn save_of(month: Month) -> Text {
  "\{\"choices\":{json.encode(month.choices)},\"today\":{month.today},\"favours\":{json.encode(month.favours)}}"
}

pub data Screen { width: Int = 1280, height: Int = 800, pixel_ratio: F64 = 1.0 }

// A fine screen gives even the thinnest marks in a panel their full color.
pub const sharp = Screen { height: 1000, pixel_ratio: 3.0 }

// Opens the page on a saved game. Its panels play as they come into view.
pub fn open(month: Month, screen: Screen = Screen {}) -> BrowserTab { load(month, screen, false) }

// Opens it with reduced motion, so every panel is finished as soon as it's drawn.
pub fn open_still(month: Month, screen: Screen = Screen {}) -> BrowserTab {
  load(month, screen, true)
}

// The screen and the motion outlast a closed tab, so both are always set.
fn load(month: Month, screen: Screen, is_still: Bool) -> BrowserTab {
  tab = open_blank_tab()
  tab.resize(screen.width, screen.height, pixel_ratio: screen.pixel_ratio)
  tab.set_reduced_motion(is_still)
  tab.store(:local, "month", save_of(month))
  tab.visit("/")
  tab
}

pub fn has_panel(tab: BrowserTab, transcript: Str) -> Bool {
  tab.screen().contains("({transcript})")
}

// Gold stars, and then days grounded.
pub fn tally(tab: BrowserTab) -> List<Text> { tab.texts(css(".tally dd")) }

// Each face's count, in the page's order.
pub fn counts(tab: BrowserTab) -> List<Int> {
  tab.texts(css(".standings .count")).map(it => it.to_int() else panic("a count is a number"))
}
