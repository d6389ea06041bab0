// An itinerary says what to do on each day between tonight and the flight. Its claims are the
// page's promises, and no other file can make or change one.
import time { Date }
import ./diary { days_after }
import ./limits { day_climb, early_start_hours }
import ./rest { is_rest_due }
import ./trail { Place, airstrip }
import ./trip { Trip }
import ./walks { Walk }

// A day in hand is one that the plan doesn't need. The spare day is the one before the flight.
pub type Kind = walking | rest | in_hand | spare

pub data Day { date: Date, kind: Kind, walk: Walk, minutes: Int }

pub type Itinerary { pub readonly trip: Trip, pub readonly days: List<Day> }
  // Every date between today and the flight has exactly one day, in order.
  claim @trip.today.day_number() + @days.size + 1 == @trip.flight.day_number()
  claim every i, day in @days { day.date.day_number() == @trip.today.day_number() + i + 1 }
  // The last of them, and no other, is the spare day, which is spent at the airstrip.
  claim @days.size >= 1
  claim every i, day in @days { (day.kind == :spare) == (i == @days.size - 1) }
  claim every day in @days {
    if day.kind is :spare | :in_hand { day.walk.from == airstrip }
  }
  claim every day in @days { (day.kind == :walking) == (day.walk.from != day.walk.to) }
  // Every day keeps the family's limits, given all the nights before it.
  claim every i, day in @days { keeps_limits(@trip, beds_after(@trip, @days[..i]), day) }

spec fn beds_after(trip: Trip, days: [Day]) -> [Place] { trip.beds + days.map(day => day.walk.to) }

spec fn keeps_limits(trip: Trip, beds: [Place], day: Day) -> Bool {
  bed = beds.last() else return false
  (walk, limits) = (day.walk, trip.limits)
  extra_hours = if walk.path.has(:lungta_la) { early_start_hours } else { 0 }

  walk.from == bed
    and walk.to.height - bed.height <= limits.nightly_gain
    and (not is_rest_due(beds, limits) or walk.path.all(place => place.height <= bed.height))
    and walk.path.all(place => place.height <= bed.height + day_climb)
    and walk.family_minutes * trip.pace <= day.minutes * 100
    and day.minutes <= 60 * (limits.day_hours + extra_hours)
}

// Lays out these walks from tomorrow on, and then waits at the airstrip for the flight. There is no
// itinerary if they break a limit, end somewhere else or leave no spare day.
pub fn Itinerary.of(trip: Trip, route: [Walk]) -> Itinerary? {
  claim if result is some(itinerary) { itinerary.trip == trip }
  claim if result is some(itinerary) {
    every i, walk in route { itinerary.days[i].walk == walk }
  }

  days_left = trip.days_left()
  if route.size >= days_left { return none }

  var days = List<Day>(), beds = trip.beds
  for i in 0..days_left {
    invariant days.size == i and beds == beds_after(trip, days)
    invariant every at, day in days { (day.kind == :spare) == (at == days_left - 1) }

    walk = if i < route.size { route[i] } else { Walk.staying_at(airstrip) }
    if not trip.allows(walk, rest.strain_of(beds, trip.limits)) { return none }
    (is_last, is_on_trail) = (i == days_left - 1, i < route.size)
    kind = kind_of(is_last, is_on_trail, walk.is_stay())
    date = days_after(trip.today, i + 1)
    next = Day { date, kind, walk, minutes: trip.minutes_for(walk) }

    // What `allows` has just checked is all that the claim asks of this day.
    prove keeps_limits(trip, beds, next)
    days.push(next)
    beds.push(walk.to)
  }

  Itinerary { trip, days }
}

table kind_of(is_last: Bool, is_on_trail: Bool, is_stay: Bool) -> Kind {
  true | _     | _     => :spare
  _    | false | _     => :in_hand
  _    | _     | true  => :rest
  _    | _     | false => :walking
}

pub fn Itinerary.tomorrow(self) -> Day { @days[0] }

pub fn Itinerary.count(self, kind: Kind) -> Int { @days.count(day => day.kind == kind) }

// The sum that the page shows comes to the days that are left.
pub proof fn days_add_up(itinerary: Itinerary) {
  claim itinerary.count(:spare) == 1
  claim itinerary.count(:walking) + itinerary.count(:rest) + itinerary.count(:in_hand) + 1
    == itinerary.trip.days_left()
}

// Whoever is due a rest tonight neither sleeps higher tomorrow nor crosses the pass.
pub proof fn tired_guest_goes_no_higher(itinerary: Itinerary) {
  require is_rest_due(itinerary.trip.beds, itinerary.trip.limits)
  claim itinerary.tomorrow().walk.to.height <= itinerary.trip.tonight().height
  claim if itinerary.trip.tonight().is_lodge() { not itinerary.tomorrow().walk.crosses_pass() }
}
