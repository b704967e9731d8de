// The tests name a day by its date, as the page does. These don't lean on the calendar's own sums.

// This is the morning after the deadline, when the season is over.
pub const the_end = 30

pub fn march(date: Int) -> Day {
  since_march_15 = date - 15
  if since_march_15 % 7 >= 5 { panic("that date is on a weekend") }
  since_march_15 / 7 * 5 + since_march_15 % 7
}

pub fn april(date: Int) -> Day { march(31 + date) }

expect [march(22), april(16), april(23), the_end]
  == [opening_day, last_extension_day, deadline, season_length]
