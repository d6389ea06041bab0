// Helpers for the tests of the rules.
import time { Date }
import ./answers { Answers }
import ./dates { days_after }
import ./limits { Limits }
import ./news { News, Notice }
import ./pace { Pace }
import ./trail { Place }
import ./trip { Trip }

// Beds, ending with tonight's.
pub const at_seto_gompa: List<Place> = [:dobhan, :seto_gompa]
pub const due_a_rest: List<Place> = at_seto_gompa + [:nak_kharka]
pub const at_phedi: List<Place> = due_a_rest + [:nak_kharka, :nilo_tal, :phedi]

pub type SomePace = Int where 80 <= it <= 170
pub type SomeDays = Int where 0 <= it <= 25

pub fn march(day: Int) -> Date { Date.of(2027, 3, day) else panic("not a day in March") }

// These notices' dates are days in March.
pub fn full(lodge: Place, first: Int, last: Int) -> Notice {
  Notice { place: lodge, first: march(first), until: :date(march(last)) }
}

pub fn closed(first: Int, last: Int) -> Notice { full(trail.pass, first, last) }

pub fn closed_from(first: Int) -> Notice {
  Notice { place: trail.pass, first: march(first), until: :further_notice }
}

// A trip on the evening of March 10.
pub fn trip_from(
  beds: [Place],
  pace: Pace = 100,
  limits: Limits = Limits {},
  notices: List<Notice> = [],
) -> Trip {
  Trip { today: march(10), beds, pace, limits, news: News { notices } }
}

// The flight that leaves such a trip this many days.
pub fn flight_after(days_left: Int) -> Date { days_after(march(11), days_left) }

// The answers of someone who feels well on March 10, and whose last bed is that night's.
pub fn answers_of(beds: [Place], flight: Date?) -> Answers {
  var answers = Answers { flight }
  answers.health.report_well(march(10))
  for i, bed in beds {
    answers.diary.set_lodge(days_after(march(10), i + 1 - beds.size), bed)
  }

  answers
}
