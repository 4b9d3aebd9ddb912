// A tab that's frozen, or in the back/forward cache, doesn't hear of what other tabs save.
import json
import test_tabs { BrowserTab, css }
import ./player { open_on, tally }
import ./rules/games { month_with }
import ./rules/month { Month }

with test_tabs

fn save_of(month: Month) -> Text {
  "\{\"choices\":{json.encode(month.choices)},\"today\":{month.today}}"
}

fn save_unheard(tab: BrowserTab, month: Month) {
  tab.store(:local, "month", save_of(month), is_heard: false)
}

test "a click in a tab that was left on 3 June doesn't rub out a game that has reached the 20th" {
  tab = open_on(3, [])
  save_unheard(tab, month_with([], 20))
  tab.click("Own up (grounded 1 day)")
  tab.reload()
  expect tab.texts(css("#date")) == ["Sunday 20 June"] and tally(tab) == ["0", "19"]
}
