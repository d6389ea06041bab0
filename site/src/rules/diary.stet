// Where a guest has slept, how long each day's walk took them, what they were advised each evening,
// and where they were while ill.
import json { Json }
import time { Date }
import ./dates { days_after }
import ./limits { Limits, thin_air }
import ./pace { Timing }
import ./rest { is_rest_due }
import ./trail { Place }
import ./walks { Walk }

// The page lists this many nights at most, and takes the guest's pace from their walks.
const nights_listed = 21

pub type Lodge = Place where it.is_lodge()
pub type Minutes = Int where 1 <= it <= 24 * 60

// The first day of a plan.
pub type Advised = walk(to: Lodge, minutes: Minutes) | rest | wait

// The minutes are those of the walk that ended at this lodge. The advice was given here, for the
// next day. It's part of the night so that it can't outlast it, and be taken for another guest's.
pub data Night { lodge: Lodge, minutes: Minutes? = none, advised: Advised? = none }

// The places are the last that were chosen on the help screen, on each date.
pub type Diary { nights: Map<Date, Night> = Map(), places: Map<Date, Lodge> = Map() }

pub Diary is Json

pub fn Diary.new() -> Diary {
  claim every date: Date { result.advised_after(date) is none }

  Diary {}
}

pub fn Diary.lodge_on(self, date: Date) -> Place? {
  night = try @nights.get(date)
  night.lodge
}

pub fn Diary.minutes_on(self, date: Date) -> Minutes? { @nights.get(date)?.minutes }

pub fn Diary.advised_after(self, date: Date) -> Advised? { @nights.get(date)?.advised }

pub fn Diary.walk_on(self, date: Date) -> Walk? {
  walks.between(try @lodge_on(days_after(date, -1)), try @lodge_on(date))
}

// This settles any doubt about that night. If it's another lodge, the walks to and from it become
// other walks, so their times are forgotten, and so is the advice that was given there.
pub fn Diary.set_lodge(edit self, date: Date, lodge: Place?) {
  claim @lodge_on(date) == lodge and @place_on(date) == lodge
  claim every other: Date {
    other == date or @lodge_on(other) == (old self).lodge_on(other)
  }

  claim every other: Date {
    other == date or @place_on(other) == (old self).place_on(other)
  }

  claim if lodge == old @lodge_on(date) { identical(@nights, old @nights) }
  claim if lodge != old @lodge_on(date) { @advised_after(date) is none }
  claim every other: Date {
    other == date or @advised_after(other) == (old self).advised_after(other)
  }

  _ = @places.swap_remove(date)
  if lodge == @lodge_on(date) { return }
  @set_minutes(days_after(date, 1), none)
  match lodge {
    some(place) => @nights[date] = Night { lodge: place }
    none => _ = @nights.swap_remove(date)
  }
}

pub fn Diary.set_minutes(edit self, date: Date, minutes: Minutes?) {
  claim if @lodge_on(date) is not none { @minutes_on(date) == minutes }
  claim every other: Date {
    other == date or @minutes_on(other) == (old self).minutes_on(other)
  }

  claim every night: Date { @lodge_on(night) == (old self).lodge_on(night) }

  if edit @nights.get(date) is some(night) { night.minutes = minutes }
}

pub fn Diary.set_advised(edit self, date: Date, advised: Advised?) {
  claim if @lodge_on(date) is not none { @advised_after(date) == advised }
  claim every other: Date {
    other == date or @advised_after(other) == (old self).advised_after(other)
  }

  claim @has_answers_of(old self)

  if edit @nights.get(date) is some(night) { night.advised = advised }
}

pub fn Diary.forget_advice(edit self) {
  claim every date: Date { @advised_after(date) is none }
  claim @has_answers_of(old self)

  for _, edit night in @nights { night.advised = none }
}

// Whether the guest has said the same in both: every lodge, walking time and place.
pub spec fn Diary.has_answers_of(self, other: Diary) -> Bool {
  every date: Date {
    @lodge_on(date) == other.lodge_on(date)
      and @minutes_on(date) == other.minutes_on(date)
      and @place_on(date) == other.place_on(date)
  }
}

// Where they last said that they were on that date, or else that night's lodge.
pub fn Diary.place_on(self, date: Date) -> Place? {
  place = @places.get(date) else return @lodge_on(date)
  place
}

pub fn Diary.set_place(edit self, date: Date, place: Lodge) {
  claim @place_on(date) == place
  claim every other: Date {
    other == date or @place_on(other) == (old self).place_on(other)
  }

  // Saying where they are changes no night and no walking time.
  claim identical(@nights, old @nights)

  @places[date] = place
}

// A night has this lodge, but on its date they last said that they were at this other place.
pub data Doubt { date: Date, lodge: Place, place: Place }

pub fn Diary.doubt_on(self, date: Date) -> Doubt? {
  claim (result is none) == (@lodge_on(date) is none or @place_on(date) == @lodge_on(date))
  claim if result is some(doubt) {
    doubt.date == date and @lodge_on(date) == doubt.lodge and @place_on(date) == doubt.place
  }

  doubt = Doubt { date, lodge: try @lodge_on(date), place: try @place_on(date) }
  if doubt.place == doubt.lodge { none } else { doubt }
}

// The doubt to ask about next, however long ago it was.
pub fn Diary.next_doubt(self) -> Doubt? {
  claim if result is some(doubt) {
    @doubt_on(doubt.date) == doubt
  } else {
    every date: Date { @doubt_on(date) is none }
  }

  @places.keys().filter_map(date => @doubt_on(date)).first()
}

fn recent_dates(today: Date) -> List<Date> {
  claim result.size == nights_listed
  claim every nights_ago, date in result { date.day_number() == today.day_number() - nights_ago }

  List.filled_by(nights_listed, nights_ago => days_after(today, -nights_ago))
}

// The nights to ask about, newest first. They go one further back than has been answered.
pub fn Diary.dates_to_ask(self, today: Date) -> List<Date> {
  var dates = recent_dates(today)
  oldest = dates.find_last_where(date => @nights.has(date)) else -1
  dates.truncate(oldest + 2)
  dates
}

// The beds of the unbroken run of nights that ends tonight, oldest first.
pub fn Diary.beds(self, today: Date) -> List<Place> {
  claim result.last() == @lodge_on(today)
  claim every i, bed in result { @lodge_on(days_after(today, i + 1 - result.size)) == bed }

  // The run goes back to a night that wasn't given, since dropping one could hide a rest that's
  // due.
  claim @lodge_on(days_after(today, -result.size)) is none

  var newest_first = List<Place>()
  while @lodge_on(days_after(today, -newest_first.size)) is some(bed) {
    invariant every nights_ago, lodge in newest_first {
      @lodge_on(days_after(today, -nights_ago)) == lodge
    }

    newest_first.push(bed)
  }

  newest_first.reversed()
}

// Each recent walk that was timed counts once.
pub fn Diary.timings(self, today: Date) -> List<Timing> {
  claim result.size == recent_dates(today).count(date => @timing_on(date) is not none)
  claim every date in recent_dates(today) {
    if @timing_on(date) is some(timing) { result.has(timing) }
  }

  recent_dates(today).filter_map(date => @timing_on(date))
}

// The guest's time for a day is set against the family's between the same two lodges.
fn Diary.timing_on(self, date: Date) -> Timing? {
  claim (result is none) == (@walk_on(date) is none or @minutes_on(date) is none)
  claim if result is some(timing) and @walk_on(date) is some(walk) {
    @lodge_on(days_after(date, -1)) == walk.from
      and @lodge_on(date) == walk.to
      and @minutes_on(date) == timing.minutes
      and timing.family_minutes == walk.family_minutes
  }

  walk = try @walk_on(date)
  Timing { minutes: try @minutes_on(date), family_minutes: walk.family_minutes }
}

// To know whether a rest is due, we need the nights back to a low one. A rest day won't do, since
// more may be owed for the climbs before it. Beyond the pass no walk climbs, so we needn't know.
pub fn goes_back_far_enough(beds: [Place]) -> Bool {
  // Nobody is asked to go back past a low night, or further than the page can list.
  claim if beds.any(bed => bed.height <= 3000) or beds.size >= nights_listed { result }

  tonight = beds.last() else return false
  beds.any(bed => bed.height <= thin_air) or tonight.is_beyond_pass() or beds.size >= nights_listed
}

// The beds are all of a guest's, from the start of the trek to any night of their plan, and we were
// told of those in `first..=tonight`. If we asked no further back, the earlier ones hide no rest.
// This leaves out guests who are beyond the pass, or have given three weeks of nights.
pub proof fn untold_nights_hide_no_rest(beds: [Place], first: Int, tonight: Int, limits: Limits) {
  require 0 <= first <= tonight < beds.size and goes_back_far_enough(beds[first..tonight + 1])
  require beds[tonight].stretch != :far_side and tonight + 1 - first < 21
  claim is_rest_due(beds[first..], limits) == is_rest_due(beds, limits)

  low = beds[first..tonight + 1].find_where(bed => bed.height <= thin_air) else 0
  rest.low_night_settles_it(beds, first + low, limits)
  rest.low_night_settles_it(beds[first..], low, limits)
}
