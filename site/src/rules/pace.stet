// How a guest's walking times compare with the family's.

// Nobody is planned for as faster than this, since everyone slows down higher up.
pub const fastest = 80

// A percentage of the family's time. Someone whose pace is 125 takes five hours for their four.
pub type Pace = Int where it >= fastest

pub data Timing { minutes: Int, family_minutes: Int }

// Someone who has timed nothing is taken to walk as the family does.
pub fn pace_of(timings: [Timing]) -> Pace {
  spec theirs = timings.sum(timing => timing.minutes)
  spec ours = timings.sum(timing => timing.family_minutes)
  claim if timings.is_empty() { result == 100 }

  // It never flatters them, and is the least percentage allowed that doesn't.
  claim if ours > 0 { result * ours >= 100 * theirs }
  claim if ours > 0 and result > fastest { (result - 1) * ours < 100 * theirs }

  family_minutes = timings.sum(timing => timing.family_minutes)
  if family_minutes <= 0 { return 100 }
  max(fastest, (100 * timings.sum(timing => timing.minutes)).ceil_div(family_minutes))
}

// This rounds up to five minutes, so that the time that is checked is the time that is shown.
pub fn minutes_at(pace: Pace, family_minutes: Int) -> Int {
  claim 0 <= result * 100 - family_minutes * pace < 500

  (family_minutes * pace).ceil_div(500) * 5
}

test "a long walk counts for more than a short one" {
  short = Timing { minutes: 120, family_minutes: 60 }
  long = Timing { minutes: 300, family_minutes: 300 }
  expect pace_of([short, long]) == 117
}

expect pace_of([]) == 100
expect pace_of([Timing { minutes: 60, family_minutes: 240 }]) == 80
expect minutes_at(125, 240) == 300
expect minutes_at(101, 240) == 245
