// An itinerary says what to do on each day between tonight and the flight. Its claims are the
// page's promises, and no other file can make or change one.
import time { Date }
import ./dates { days_after }
import ./limits { day_climb, early_start_hours }
import ./news { News, Notice, is_barred }
import ./rest { is_rest_due }
import ./trail { Place, airstrip }
import ./trip { Progress, Trip }
import ./walks { Walk }

// A wait is a night in the same bed that isn't needed for rest. A day in hand is one that the plan
// doesn't need at all. The spare day is the one before the flight.
pub type Kind = walking | rest | wait | in_hand | spare

pub data Day { date: Date, kind: Kind, walk: Walk, minutes: Int }

pub type Itinerary {
  pub readonly trip: Trip,
  pub readonly flight: Date,
  pub readonly days: List<Day>,
}
  // Every date between today and the flight has exactly one day, in order.
  claim @trip.today.day_number() + @days.size + 1 == @flight.day_number()
  claim every i, day in @days { day.date.day_number() == @trip.today.day_number() + i + 1 }
  // The last of them, and no other, is the spare day, which is spent at the airstrip.
  claim @days.size >= 1
  claim every i, day in @days { (day.kind == :spare) == (i == @days.size - 1) }
  claim every day in @days {
    if day.kind is :spare | :in_hand { day.walk.from == airstrip }
  }
  claim every day in @days {
    if day.kind is :rest | :wait { day.walk.from != airstrip }
  }
  claim every day in @days { (day.kind == :walking) == (day.walk.from != day.walk.to) }
  // Every day keeps the family's limits, given all the nights before it.
  claim every i, day in @days { keeps_limits(@trip, beds_after(@trip, @days[..i]), day) }
  // Every day keeps to the news, and a wait is never taken for a rest, or a rest for a wait.
  claim every i, day in @days { heeds_news(@trip.news, @days[..i], day) }
  claim every i, day in @days { is_rightly_named(@trip, beds_after(@trip, @days[..i]), day) }

spec fn beds_after(trip: Trip, days: [Day]) -> [Place] { trip.beds + days.map(day => day.walk.to) }

spec fn keeps_limits(trip: Trip, beds: [Place], day: Day) -> Bool {
  bed = beds.last() else return false
  (walk, limits) = (day.walk, trip.limits)
  extra_hours = if walk.path.has(:lungta_la) { early_start_hours } else { 0 }

  walk.from == bed
    and walk.to.height - bed.height <= limits.nightly_gain
    and (not is_rest_due(beds, limits) or walk.path.all(place => place.height <= bed.height))
    and walk.path.all(place => place.height <= bed.height + day_climb)
    and walk.family_minutes * trip.pace <= day.minutes * 100
    and day.minutes <= 60 * (limits.day_hours + extra_hours)
}

pub spec fn heeds_news(news: News, earlier: [Day], day: Day) -> Bool {
  (walk, date) = (day.walk, day.date.day_number())
  arrives = walk.from != walk.to
  was_sent = arrives or earlier.any(other => other.walk.from != other.walk.to)

  not (walk.path.has(:lungta_la) and is_barred(news, :lungta_la, date))
    and not (was_sent and walk.to == :high_camp and is_barred(news, :lungta_la, date + 1))
    and not (arrives and is_barred(news, walk.to, date))
}

spec fn is_rightly_named(trip: Trip, beds: [Place], day: Day) -> Bool {
  is_beyond_pass = day.walk.from is :chiso_pani | :marpo | :syaubari
  if day.kind is :rest | :wait {
    (day.kind == :wait) == (is_beyond_pass or not is_rest_due(beds, trip.limits))
  } else {
    true
  }
}

// Lays out these walks from tomorrow on, and then stays at the airstrip for the flight. There is no
// itinerary if they break a limit, go against the news, end somewhere else or leave no spare day.
pub fn Itinerary.of(trip: Trip, flight: Date, route: [Walk]) -> Itinerary? {
  claim if result is some(itinerary) { itinerary.trip == trip and itinerary.flight == flight }
  claim if result is some(itinerary) {
    every i, walk in route { itinerary.days[i].walk == walk }
  }

  days_left = trip.days_before(flight)
  if route.size >= days_left { return none }

  var days = List<Day>(), beds = trip.beds
  for i in 0..days_left {
    invariant days.size == i and beds == beds_after(trip, days)
    invariant every at, day in days { (day.kind == :spare) == (at == days_left - 1) }

    walk = if i < route.size { route[i] } else { Walk.staying_at(airstrip) }
    (strain, date) = (rest.strain_of(beds, trip.limits), days_after(trip.today, i + 1))
    progress: Progress = if days.all(day => day.walk.is_stay()) { :not_set_off } else { :set_off }
    if not trip.allows(walk, strain) or not trip.is_open(walk, date, progress) { return none }
    is_last = i == days_left - 1
    kind = kind_of(is_last, walk.is_stay(), walk.to == airstrip, trip.calls_for_rest(strain))
    next = Day { date, kind, walk, minutes: trip.minutes_for(walk) }

    // What `allows` has just checked is all that the claim asks of this day.
    prove keeps_limits(trip, beds, next)
    days.push(next)
    beds.push(walk.to)
  }

  Itinerary { trip, flight, days }
}

table kind_of(is_last: Bool, is_stay: Bool, is_at_airstrip: Bool, needs_rest: Bool) -> Kind {
  true | _     | _    | _     => :spare
  _    | false | _    | _     => :walking
  _    | _     | true | _     => :in_hand
  _    | _     | _    | true  => :rest
  _    | _     | _    | false => :wait
}

pub fn Itinerary.tomorrow(self) -> Day { @days[0] }

pub fn Itinerary.days_left(self) -> Int { @trip.days_before(@flight) }

pub fn Itinerary.count(self, kind: Kind) -> Int { @days.count(day => day.kind == kind) }

// The sum that the page shows comes to the days that are left.
pub proof fn days_add_up(itinerary: Itinerary) {
  claim itinerary.count(:spare) == 1

  spec on_trail = itinerary.count(:walking) + itinerary.count(:rest) + itinerary.count(:wait)
  claim on_trail + itinerary.count(:in_hand) + 1 == itinerary.days_left()
}

// Whoever is due a rest tonight neither sleeps higher tomorrow nor crosses the pass.
pub proof fn tired_guest_goes_no_higher(itinerary: Itinerary) {
  require is_rest_due(itinerary.trip.beds, itinerary.trip.limits)
  claim itinerary.tomorrow().walk.to.height <= itinerary.trip.tonight().height
  claim if itinerary.trip.tonight().is_lodge() { not itinerary.tomorrow().walk.crosses_pass() }
}

// This is the harm, notice by notice. On a date that one covers, nobody sets foot on a closed pass,
// and the only guest in a full lodge is one who woke up there.
pub proof fn nobody_is_turned_away(itinerary: Itinerary, day: Day, notice: Notice) {
  require itinerary.days.has(day) and itinerary.trip.news.notices.has(notice)
  require notice.first <= day.date and if notice.until is :date(last) { day.date <= last }
  claim if notice.place == :lungta_la { not day.walk.path.has(:lungta_la) }
  claim if day.walk.to == notice.place { day.walk.from == notice.place }
}

// This is the harm at High Camp. Whoever isn't there tonight never wakes up there to a closed pass.
pub proof fn nobody_is_sent_up_to_sit_out(itinerary: Itinerary, at: Int, notice: Notice) {
  require 0 <= at < itinerary.days.size and itinerary.trip.tonight() != :high_camp
  require itinerary.trip.news.notices.has(notice) and notice.place == :lungta_la

  spec day = itinerary.days[at]

  require notice.first <= day.date and if notice.until is :date(last) { day.date <= last }

  claim day.walk.from != :high_camp

  if at > 0 { only_walks_change_beds(itinerary, at - 1) }
}

proof fn only_walks_change_beds(itinerary: Itinerary, at: Int) {
  require 0 <= at < itinerary.days.size
  claim itinerary.days[at].walk.from == itinerary.trip.tonight()
    or itinerary.days[..at].any(day => day.walk.from != day.walk.to)

  if at > 0 { only_walks_change_beds(itinerary, at - 1) }
}
