// Reads the strips, for other tests to use.
import ../rules/month { Month }
import ./panel { Panel }
import ./scrape_row { predicament }
import ./strip

// A panel's transcript or an aside, and the day on which it's said.
pub data Line { day: Int, words: Text }

pub fn lines(month: Month, day: Int) -> List<Line> {
  strip.tiers(month, day).flat_map(tier => match tier {
    :panels(row) => row.map(it => Line { day: said_on(it), words: it.transcript() })
    :aside(words) => [Line { day, words }]
  })
}

// A strip's words, from top to bottom.
pub fn read(month: Month, day: Int) -> List<Text> { lines(month, day).map(it => it.words) }

pub fn says(month: Month, day: Int, words: Str) -> Bool {
  read(month, day).any(line => line.contains(words))
}

// A new plan is announced before the day that it shows.
pub fn said_on(panel: Panel) -> Int {
  if panel.shot is :new_plan(_, _, made_on) { made_on } else { panel.day }
}

// A strip's rows of panels, without its asides.
pub fn rows(month: Month, day: Int) -> List<List<Panel>> {
  strip.tiers(month, day).filter_map(tier => if tier is :panels(row) { row } else { none })
}

pub fn panels(month: Month, day: Int) -> List<Panel> { rows(month, day).flat_map(row => row) }

pub fn asides(month: Month, day: Int) -> List<Text> {
  strip.tiers(month, day).filter_map(tier => if tier is :aside(words) { words } else { none })
}

// The first panel of the scrape that's open.
pub fn opening(month: Month) -> Panel { predicament(month, month.choices.size) }

// The row that a settled scrape has in its strip.
pub fn row_of_scrape(month: Month, turn: Int) -> List<Panel> {
  first = predicament(month, turn)
  rows(month, first.day).first_where(row => row[0] == first)
    else panic("the strip lacks its scrape")
}

// The row of the favour that was asked on `day`.
pub fn row_of_favour(month: Month, day: Int) -> List<Panel> {
  rows(month, day).first_where(row => row[0].transcript().contains("You owe me one"))
    else panic("the strip lacks its favour")
}
