// Reads the strips, for other tests to use.
import ../rules/month { Month }
import ./panel { Panel }
import ./scrape_row { predicament }

// The day on which a panel's words are said. A new plan is announced before the day that it shows.
pub fn said_on(panel: Panel) -> Int {
  if panel.shot is :new_plan(_, _, made_on) { made_on } else { panel.day }
}

// The first panel of the scrape that's open.
pub fn opening(month: Month) -> Panel { predicament(month, month.choices.size) }
