// Helpers that several modules' tests share.
import time
import ./calendar { Day }

pub fn on(date: Str) -> Day {
  (time.Date.parse(date) else panic("not a date")).day_number()
}
