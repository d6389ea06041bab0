// Where a guest has slept, and how long each day's walk took them.
import json { Json }
import time { Date }
import ./limits { Limits, thin_air }
import ./pace { Timing }
import ./rest { is_rest_due }
import ./trail { Place }
import ./walks { Walk }

// The page lists this many nights at most, and takes the guest's pace from their walks.
const nights_listed = 21

pub type Lodge = Place where it.is_lodge()
pub type Minutes = Int where 1 <= it <= 24 * 60

// The minutes are those of the walk that ended at this lodge.
pub data Night { lodge: Lodge, minutes: Minutes? = none }

pub type Diary { nights: Map<Date, Night> = Map() }

pub Diary is Json

pub fn Diary.new() -> Diary { Diary {} }

pub fn days_after(date: Date, days: Int) -> Date { Date.from_day_number(date.day_number() + days) }

pub fn Diary.lodge_on(self, date: Date) -> Place? {
  night = try @nights.get(date)
  night.lodge
}

pub fn Diary.minutes_on(self, date: Date) -> Minutes? { @nights.get(date)?.minutes }

pub fn Diary.walk_on(self, date: Date) -> Walk? {
  walks.between(try @lodge_on(days_after(date, -1)), try @lodge_on(date))
}

// The walks to and from that night become other walks, so their times are forgotten.
pub fn Diary.set_lodge(edit self, date: Date, lodge: Place?) {
  claim @lodge_on(date) == lodge
  claim every other: Date {
    other == date or @lodge_on(other) == (old self).lodge_on(other)
  }

  if lodge == @lodge_on(date) { return }
  @set_minutes(days_after(date, 1), none)
  match lodge {
    some(place) => @nights[date] = Night { lodge: place }
    none => _ = @nights.swap_remove(date)
  }
}

pub fn Diary.set_minutes(edit self, date: Date, minutes: Minutes?) {
  claim if @lodge_on(date) is not none { @minutes_on(date) == minutes }
  claim every other: Date {
    other == date or @minutes_on(other) == (old self).minutes_on(other)
  }

  claim every night: Date { @lodge_on(night) == (old self).lodge_on(night) }

  if edit @nights.get(date) is some(night) { night.minutes = minutes }
}

fn recent_dates(today: Date) -> List<Date> {
  claim result.size == nights_listed
  claim every nights_ago, date in result { date.day_number() == today.day_number() - nights_ago }

  List.filled_by(nights_listed, nights_ago => days_after(today, -nights_ago))
}

// The nights to ask about, newest first. They go one further back than has been answered.
pub fn Diary.dates_to_ask(self, today: Date) -> List<Date> {
  var dates = recent_dates(today)
  oldest = dates.find_last_where(date => @nights.has(date)) else -1
  dates.truncate(oldest + 2)
  dates
}

// The beds of the unbroken run of nights that ends tonight, oldest first.
pub fn Diary.beds(self, today: Date) -> List<Place> {
  claim result.last() == @lodge_on(today)
  claim every i, bed in result { @lodge_on(days_after(today, i + 1 - result.size)) == bed }

  // The run goes back to a night that wasn't given, since dropping one could hide a rest that's
  // due.
  claim @lodge_on(days_after(today, -result.size)) is none

  var newest_first = List<Place>()
  while @lodge_on(days_after(today, -newest_first.size)) is some(bed) {
    invariant every nights_ago, lodge in newest_first {
      @lodge_on(days_after(today, -nights_ago)) == lodge
    }

    newest_first.push(bed)
  }

  newest_first.reversed()
}

// Each recent walk that was timed counts once.
pub fn Diary.timings(self, today: Date) -> List<Timing> {
  claim result.size == recent_dates(today).count(date => @timing_on(date) is not none)
  claim every date in recent_dates(today) {
    if @timing_on(date) is some(timing) { result.has(timing) }
  }

  recent_dates(today).filter_map(date => @timing_on(date))
}

// The guest's time for a day is set against the family's between the same two lodges.
fn Diary.timing_on(self, date: Date) -> Timing? {
  claim (result is none) == (@walk_on(date) is none or @minutes_on(date) is none)
  claim if result is some(timing) and @walk_on(date) is some(walk) {
    @lodge_on(days_after(date, -1)) == walk.from
      and @lodge_on(date) == walk.to
      and @minutes_on(date) == timing.minutes
      and timing.family_minutes == walk.family_minutes
  }

  walk = try @walk_on(date)
  Timing { minutes: try @minutes_on(date), family_minutes: walk.family_minutes }
}

// To know whether a rest is due, we need the nights back to a low one. A rest day won't do, since
// more may be owed for the climbs before it. Beyond the pass no walk climbs, so we needn't know.
pub fn goes_back_far_enough(beds: [Place]) -> Bool {
  // Nobody is asked to go back past a low night, or further than the page can list.
  claim if beds.any(bed => bed.height <= 3000) or beds.size >= nights_listed { result }

  tonight = beds.last() else return false
  beds.any(bed => bed.height <= thin_air)
    or tonight.stretch == :far_side
    or beds.size >= nights_listed
}

// The beds are all of a guest's, from the start of the trek to any night of their plan, and we were
// told of those in `first..=tonight`. If we asked no further back, the earlier ones hide no rest.
// This leaves out guests who are beyond the pass, or have given three weeks of nights.
pub proof fn untold_nights_hide_no_rest(beds: [Place], first: Int, tonight: Int, limits: Limits) {
  require 0 <= first <= tonight < beds.size and goes_back_far_enough(beds[first..tonight + 1])
  require beds[tonight].stretch != :far_side and tonight + 1 - first < 21
  claim is_rest_due(beds[first..], limits) == is_rest_due(beds, limits)

  low = beds[first..tonight + 1].find_where(bed => bed.height <= thin_air) else 0
  rest.low_night_settles_it(beds, first + low, limits)
  rest.low_night_settles_it(beds[first..], low, limits)
}
