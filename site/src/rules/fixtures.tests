import time { Date }
import ./diary { days_after }
import ./limits { Limits }
import ./news { News, Notice }
import ./pace { Pace }
import ./trail { Place }
import ./trip { Trip }

pub fn march(day: Int) -> Date { Date.of(2027, 3, day) else panic("not a day in March") }

// These notices' dates are days in March.
pub fn full(lodge: Place, first: Int, last: Int) -> Notice {
  Notice { place: lodge, first: march(first), until: :date(march(last)) }
}

pub fn closed(first: Int, last: Int) -> Notice { full(trail.pass, first, last) }

pub fn closed_from(first: Int) -> Notice {
  Notice { place: trail.pass, first: march(first), until: :further_notice }
}

// A trip on the evening of March 10.
pub fn trip_from(
  beds: [Place],
  days_left: Int,
  pace: Pace = 100,
  limits: Limits = Limits {},
  notices: List<Notice> = [],
) -> Trip {
  flight = days_after(march(11), days_left)
  Trip { today: march(10), flight, beds, pace, limits, news: News { notices } }
}
