// The season's calendar. It counts working days only, from day 0, which is Monday, March 15.

pub const days_a_week = 5
pub const season_length = 30

// The console opens a week into the season, so that there's some history to forecast from.
pub const opening_day = 5
pub const last_extension_day = 24
pub const deadline = season_length - 1

// The day after the deadline is `season_length`, and the season is over then.
pub type Day = Int where 0 <= it <= season_length

const weekdays: List<Text> = ["Monday", "Tuesday", "Wednesday", "Thursday", "Friday"]
const first_date_in_march = 15
const days_in_march = 31

pub fn weekday(day: Day) -> Text { weekdays[day % days_a_week] }

fn month_and_date(day: Day) -> (Text, Int) {
  date = first_date_in_march + day / days_a_week * 7 + day % days_a_week
  if date <= days_in_march { ("March", date) } else { ("April", date - days_in_march) }
}

pub fn day_of_month(day: Day) -> Int { month_and_date(day).1 }

pub fn short_date(day: Day) -> Text {
  (month, date) = month_and_date(day)
  "{month.first_bytes(3)} {date}"
}

pub fn long_date(day: Day) -> Text {
  (month, date) = month_and_date(day)
  "{weekday(day)}, {month} {date}"
}

expect long_date(0) == "Monday, March 15"
expect long_date(opening_day) == "Monday, March 22"
expect long_date(last_extension_day) == "Friday, April 16"
expect long_date(deadline) == "Friday, April 23"
expect short_date(12) == "Mar 31" and short_date(13) == "Apr 1"
