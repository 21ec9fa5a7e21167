// Dates as the library writes and thinks of them.
import time

// A card that drops within this many days is flagged, for its holder and at the desk.
pub const warning_days = 30

pub fn is_soon(day: time.Date, today: time.Date) -> Bool {
  time.days_between(today, day) <= warning_days
}

// With the month in words, nobody can take 3/4 for the wrong day.
pub fn written(day: time.Date) -> Text { "{day.day} {time.month_names[day.month - 1]} {day.year}" }

expect written(time.Date { year: 2027, month: 12, day: 1 }) == "1 December 2027"
