// The library's own dates, whatever the server's time zone is.
import time

// Cape Town is two hours ahead of UTC all year round.
pub fn today(now: Moment) -> time.Date {
  // A day starts at 22:00 UTC on the day before. A Date ends with the year 9999.
  claim if 0 <= now.ms() and result.year < 9999 {
    result.day_number() * 24 - 2 <= now.ms() / 3_600_000 < result.day_number() * 24 + 22
  }

  time.date(now + 2h)
}

test "the day changes at midnight in Cape Town" {
  midnight = time.parse("2027-03-01T22:00:00Z") else never
  expect "{today(midnight - 1ms)}" == "2027-03-01"
  expect "{today(midnight)}" == "2027-03-02"
}
