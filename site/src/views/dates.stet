// Dates, as the page shows them. Each is kept on one line.
import ../rules/calendar { Day }

pub view ShortDate(day: Day) {
  <span class="date">{calendar.short_date(day)}</span>
}

pub view LongDate(day: Day) {
  <span class="date">{calendar.long_date(day)}</span>
}
