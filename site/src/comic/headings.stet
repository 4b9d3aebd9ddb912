// The words above each strip.
import ../rules/month { last_strip }
import ../story/dates { date, wedding_day }

pub fn heading(day: Int) -> Text {
  if day == last_strip { "The week after" } else { date(day) }
}

// The line beside the heading. The first few teach the game.
pub fn standfirst(day: Int) -> Text {
  match day {
    1 =>
      "Whatever Pip throws over the fence comes down in the garden a week later, just as it left."
    2 => "Land it where it helps for a gold star. Land it where it hurts, and she's grounded for two days."
    3 =>
      "The family only misses a thing when they need it. Then they make new plans for the garden."
    4 => "A search lasts until the thing lands, unless a new plan takes its spot. Landing on your own search party is lucky."
    5 => "A lucky landing leaves someone owing Pip a favour. Once a day, before her scrape, she can have a plan called off or brought over. Look under \"In the air\"."
    22 =>
      "Three scrapes today. They all land on the wedding, where everything counts three times over."
    28 => "The wedding is tomorrow."
    29 => "Aunt Bea marries Clive."
    30 => "What went up must come down."
    else => "{wedding_day - day} days until Aunt Bea's garden wedding."
  }
}
