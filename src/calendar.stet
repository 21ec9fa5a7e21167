// The library's own dates, whatever the server's time zone is.
import time

// Cape Town is two hours ahead of UTC all year round.
pub fn today(now: Moment) -> time.Date { time.date(now + 2h) }

test "the day changes at midnight in Cape Town" {
  midnight = time.parse("2027-03-01T22:00:00Z") else never
  expect "{today(midnight - 1ms)}" == "2027-03-01"
  expect "{today(midnight)}" == "2027-03-02"
}
