// Days are counted from Tuesday the first of June, which is day 1.

pub const wedding_day = 29

// The last thing that's thrown goes up at the wedding.
pub const last_day = 36

// The story starts with a throw on 25 May.
pub type StoryDay = Int where -6 <= it <= last_day

const days_in_may = 31
const days_in_june = 30
const weekdays = ["Monday", "Tuesday", "Wednesday", "Thursday", "Friday", "Saturday", "Sunday"]

pub fn weekday(day: Int) -> Text { weekdays[day.floor_mod(7)] }

pub fn date(day: Int) -> Text { "{weekday(day)} {day_and_month(day)}" }

fn day_and_month(day: Int) -> Text {
  if day < 1 { return "{day + days_in_may} May" }
  if day > days_in_june { return "{day - days_in_june} July" }
  "{day} June"
}

expect date(-6) == "Tuesday 25 May"
expect date(1) == "Tuesday 1 June"
expect date(wedding_day) == "Tuesday 29 June"
expect date(30) == "Wednesday 30 June"
expect date(last_day) == "Tuesday 6 July"

// A run of days, such as "10 to 12 June".
pub fn span(first: Int, last: Int) -> Text {
  if first == last { return "on {day_and_month(first)}" }
  if last <= days_in_june { return "{first} to {day_and_month(last)}" }
  "{day_and_month(first)} to {day_and_month(last)}"
}

expect span(29, 29) == "on 29 June"
expect span(10, 12) == "10 to 12 June"
expect span(27, 32) == "27 June to 2 July"
