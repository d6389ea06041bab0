// What we know of a guest's trek on one evening, and which walks the family would let them make.
// The flight isn't part of it, since that has no bearing on any one day's walk.
import time { Date }
import ./dates { days_after }
import ./diary { Diary }
import ./limits { Limits, day_climb, early_start_hours }
import ./news { News }
import ./pace { Pace, minutes_at, pace_of }
import ./rest { Strain }
import ./trail { Place }
import ./walks { Walk }

// The beds are those of consecutive nights, and the last is tonight's.
pub data Trip { today: Date, beds: List<Place>, pace: Pace, limits: Limits, news: News }
  where not @beds.is_empty()

pub fn Trip.of(diary: Diary, today: Date, limits: Limits, news: News) -> Trip {
  proved require diary.lodge_on(today) is not none

  Trip { today, beds: diary.beds(today), pace: pace_of(diary.timings(today)), limits, news }
}

pub fn Trip.tonight(self) -> Place { @beds[@beds.size - 1] }

pub fn Trip.is_resting_today(self) -> Bool { @beds.get(@beds.size - 2) == @tonight() }

pub fn Trip.without_news(self) -> Trip { Trip { ..self, news: News() } }

pub fn Trip.strain(self) -> Strain { rest.strain_of(@beds, @limits) }

// Today is over, and the plane leaves at dawn, so neither of those days counts.
pub fn Trip.days_before(self, flight: Date) -> Int { flight.day_number() - @today.day_number() - 1 }

pub fn Trip.minutes_for(self, walk: Walk) -> Int { minutes_at(@pace, walk.family_minutes) }

pub fn Trip.hours_allowed(self, walk: Walk) -> Int {
  @limits.day_hours + if walk.crosses_pass() { early_start_hours } else { 0 }
}

pub type Objection = sleeps_too_high | climbs_too_far | takes_too_long

// What the family would say against a walk, however well rested the guest is.
pub fn Trip.objection_to(self, walk: Walk) -> Objection? {
  if walk.gain() > @limits.nightly_gain { return some(:sleeps_too_high) }
  if not walk.stays_within(walk.from.height + day_climb) { return some(:climbs_too_far) }
  if @minutes_for(walk) > 60 * @hours_allowed(walk) { return some(:takes_too_long) }
  none
}

// Someone who is due a rest may stay where they are or go down, and nothing else.
pub fn Trip.allows(self, walk: Walk, strain: Strain) -> Bool {
  if walk.from != strain.bed or @objection_to(walk) is not none { return false }
  not strain.needs_rest(@limits) or walk.stays_within(walk.from.height)
}

// How far a plan has got by some morning: whether they've left tonight's bed on an earlier day.
pub type Progress = not_set_off | set_off

// Whether the news lets them make this walk on that date. Whoever stays keeps their bed, but only
// someone who hasn't left tonight's may be at High Camp on the eve of a closed date.
pub fn Trip.is_open(self, walk: Walk, date: Date, progress: Progress) -> Bool {
  if walk.crosses_pass() and @news.bars(trail.pass, date) { return false }
  if walk.is_stay() and progress == :not_set_off { return true }
  if walk.to == trail.last_before_pass and @news.bars(trail.pass, days_after(date, 1)) {
    return false
  }

  walk.is_stay() or not @news.bars(walk.to, date)
}

// Whether another night in the same bed is a rest, and not a wait. Beyond the pass no walk climbs,
// so nobody has to rest.
pub fn Trip.calls_for_rest(self, strain: Strain) -> Bool {
  strain.needs_rest(@limits) and not strain.bed.is_beyond_pass()
}
