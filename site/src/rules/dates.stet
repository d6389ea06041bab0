// Date arithmetic.
import time { Date }

// The days may be negative. Unlike `Date.plus_days`, this doesn't give an optional.
pub fn days_after(date: Date, days: Int) -> Date { Date.from_day_number(date.day_number() + days) }
