// The factory's clock. An inspector who reads the log from abroad sees the times that the clerk
// saw.
import time

pub const zone = "Asia/Phnom_Penh"

// Cambodia doesn't change its clocks.
const ahead_of_utc = 7h

pub fn date(at: Moment) -> time.Date { time.date(at + ahead_of_utc) }

// As in "2027-03-01 16:05".
pub fn to_the_minute(at: Moment) -> Text {
  clock = time.time_of_day(at + ahead_of_utc)
  "{date(at)} {clock.hour.zero_pad(2)}:{clock.minute.zero_pad(2)}"
}

test "the day changes at midnight in Cambodia" {
  midnight = time.parse("2027-03-01T17:00:00Z") else panic("that's a time")
  expect "{date(midnight - 1ms)}" == "2027-03-01" and "{date(midnight)}" == "2027-03-02"
}
