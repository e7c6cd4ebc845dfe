import time { Date }

// Day 0 is Monday, 2026-01-05.
pub fn day(number: Int) -> Date {
  Date.of(2026, 1, 5)?.plus_days(number) else panic("the day is in the calendar")
}
