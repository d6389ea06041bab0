// How heights, times and dates are written. A no-break space keeps a number with its unit.
import locale
import time { Date }

pub fn metres(height: Int) -> Text { "{height.with_commas()}\u{a0}m" }

pub fn height_change(gain: Int) -> Text { "{if gain < 0 { "−" } else { "+" }}{metres(gain.abs())}" }

pub fn days(count: Int) -> Text { count.with_noun("day", "days") }

pub fn day_name(date: Date) -> Text {
  "{locale.date(date, :short_weekday)} {locale.date(date, :month_and_day)}"
}

pub fn duration(minutes: Int) -> Text {
  match (minutes / 60, minutes % 60) {
    (0, rest) => "{rest}\u{a0}min"
    (hours, 0) => "{hours}\u{a0}h"
    (hours, rest) => "{hours}\u{a0}h\u{a0}{rest.zero_pad(2)}"
  }
}

expect [45, 60, 125].map(duration) == ["45\u{a0}min", "1\u{a0}h", "2\u{a0}h\u{a0}05"]
