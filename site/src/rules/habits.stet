// How clients behave. The firm knows these patterns, but not which one a client is following.
import ./calendar { Day, days_a_week, season_length }

// Each number is the percent chance that one missing document arrives on one day.
pub table Habit | label: Str    | usually: Int | in_last_week: Int | when_reminded: Int {
  prompt        | "Prompt"      | 28           | 40                | 65
  steady        | "Steady"      | 14           | 25                | 50
  slow          | "Slow"        | 7            | 15                | 40
  last_minute   | "Last-minute" | 3            | 22                | 25
}

pub fn Habit.arrival_percent(self, day: Day, is_reminded: Bool) -> Int {
  if is_reminded { return @when_reminded }
  if day >= season_length - days_a_week { @in_last_week } else { @usually }
}

// A reminder never makes a document less likely to come.
claim every habit: Habit {
  every day in 0..season_length {
    habit.arrival_percent(day, true) >= habit.arrival_percent(day, false)
  }
}

// The odds of each habit this year, in the order of `Habit.all`, for someone who had this one last
// year. Most people stay as they were.
pub fn Habit.next_year_odds(self) -> List<F64> {
  match self {
    :prompt => [0.65, 0.2, 0.1, 0.05]
    :steady => [0.15, 0.6, 0.15, 0.1]
    :slow => [0.05, 0.2, 0.6, 0.15]
    :last_minute => [0.05, 0.1, 0.2, 0.65]
  }
}
