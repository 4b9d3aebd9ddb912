// Days are counted from Tuesday the first of June, which is day 1.

pub const wedding_day = 29

// The last thing that's thrown goes up at the wedding.
pub const last_day = 36

const days_in_may = 31
const days_in_june = 30
const weekdays = ["Monday", "Tuesday", "Wednesday", "Thursday", "Friday", "Saturday", "Sunday"]

pub fn weekday(day: Int) -> Text { weekdays[day.floor_mod(7)] }

pub fn date(day: Int) -> Text {
  if day < 1 { return "{weekday(day)} {day + days_in_may} May" }
  if day > days_in_june { return "{weekday(day)} {day - days_in_june} July" }
  "{weekday(day)} {day} June"
}

expect date(-6) == "Tuesday 25 May"
expect date(1) == "Tuesday 1 June"
expect date(wedding_day) == "Tuesday 29 June"
expect date(30) == "Wednesday 30 June"
expect date(last_day) == "Tuesday 6 July"
