// The factory's clock. An inspector who reads the log from abroad sees the times that the clerk
// saw.
import time

pub const zone = "Asia/Phnom_Penh"

// Cambodia doesn't change its clocks.
const ahead_of_utc = 7h

pub fn date(at: Moment) -> time.Date { time.date(at + ahead_of_utc) }

test "the day changes at midnight in Cambodia" {
  midnight = time.parse("2027-03-01T17:00:00Z") else panic("that's a time")
  expect "{date(midnight - 1ms)}" == "2027-03-01" and "{date(midnight)}" == "2027-03-02"
}
