// The device's own date.
import time
import ./rules/day { Day }

pub fn today() -> Day {
  date = time.date(Clock.now() + 1m * Window.utc_offset_minutes())
  Day { month: date.month, date: date.day }
}
