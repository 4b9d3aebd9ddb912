// The month's strips, as a row of days. Those that have been drawn can be read again.
import ../comic/headings
import ../rules/landing { Landing }
import ../rules/month { Month, last_strip }
import ../story/dates { wedding_day }

pub view Archive(month: Month, shown: Int, on.pick: Int) {
  live landings = month.landings()

  <nav class="archive" aria-label="The month's strips">
    for day in 1..=last_strip {
      score = score_of(@landings, day)
      <button
        class.lucky={score > 0}
        class.disaster={score < 0}
        aria-label={headings.heading(day)}
        aria-current={if day == shown { "page" } else { "false" }}
        disabled={day > month.today}
        on.click={on.pick(day)}
      >
        if day == wedding_day { "♥" } else { "{day}" }
      </button>
    }
  </nav>
}

fn score_of(landings: [Landing], day: Int) -> Int {
  landings
    .filter(it => min(it.flight.lands_on(), last_strip) == day)
    .sum(it => it.stars() - it.days_grounded())
}
