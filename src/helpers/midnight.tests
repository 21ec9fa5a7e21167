// The end of a day in Cape Town, when evidence expires and books become overdue.
import time
import server/scenarios { wait }

// A scene starts on "2027-03-01". One more minute then brings the next day.
pub fn wait_for_last_minute_of(day: Str) {
  last_minute = time.parse("{day}T23:59:00+02:00") else panic("it's a date")
  expect last_minute > Clock.now()
  wait(last_minute - Clock.now())
}
