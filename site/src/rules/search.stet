// The search for nightly stops. It only proposes routes, and Itinerary.of checks the one we use.
import time { Date }
import ./dates { days_after }
import ./itinerary { Itinerary }
import ./limits { thin_air }
import ./rest { Strain }
import ./trail { Way, airstrip }
import ./trip { Progress, Trip }
import ./walks { Walk }

// What one way to the airstrip holds for a guest. The days that it needs include the spare day.
// It's closed if they can't be over the pass before that closes until further notice.
pub type Prospect =
  | fits(itinerary: Itinerary, days_needed: Int)
  | too_long(days_needed: Int)
  | too_hard(stage: Walk)
  | closed(from: Date)

pub fn Prospect.itinerary(self) -> Itinerary? {
  :fits(itinerary, _) = self else return none
  itinerary
}

// Chooses the gentlest of the routes that are short enough. If the one that it would choose without
// the news keeps to the news as well, that's the one.
pub fn prospect(trip: Trip, flight: Date, way: Way) -> Prospect {
  claim if result is :fits(itinerary, _) { itinerary.trip == trip and itinerary.flight == flight }
  claim if result is :too_long(needed) { needed > trip.days_before(flight) }
  claim if result is :closed(from) { way == :over_pass and trip.news.closed_from() == from }

  usual_routes = arrivals(trip.without_news(), way)
  if usual_routes.is_empty() { return :too_hard(barring_stage(trip, way)) }

  routes = if trip.news.is_empty() { copy usual_routes } else { arrivals(trip, way) }
  quickest = routes.first()
    else return :closed(closed_from(trip, way) else panic("any other notice can be waited out"))

  (days_needed, days_left) = (quickest.days_needed(), trip.days_before(flight))
  chosen = gentlest(routes, days_left) else return :too_long(days_needed)
  if gentlest(usual_routes, days_left) is some(usual)
      and Itinerary.of(trip, flight, usual.days) is some(kept) {
    return :fits(kept, days_needed)
  }

  itinerary =
    Itinerary.of(trip, flight, chosen.days) else panic("the search broke one of the rules")
  :fits(itinerary, days_needed)
}

// The days that a way would need if there were no news.
pub fn days_without_news(trip: Trip, way: Way) -> Int? {
  arrivals(trip.without_news(), way).first()?.days_needed()
}

// The gentler of two routes has less effort, or else fewer waits, or else waits lower down.
data Cost { effort: Int = 0, waits: Int = 0, heights_of_waits: Int = 0 }

Cost is Ordered

fn Cost.after(self, trip: Trip, strain: Strain, walk: Walk) -> Cost {
  effort = @effort + effort_of(trip, walk)
  if not walk.is_stay() or trip.calls_for_rest(strain) { return Cost { ..self, effort } }
  Cost { effort, waits: @waits + 1, heights_of_waits: @heights_of_waits + walk.to.height }
}

data Route { days: List<Walk> = [], cost: Cost = Cost {} }

fn Route.days_needed(self) -> Int { @days.size + 1 }

fn gentlest(routes: [Route], days_left: Int) -> Route? {
  routes.filter(route => route.days_needed() <= days_left).min_by(route => route.cost)
}

// The gentlest route to the airstrip for each number of days that it can be done in, quickest
// first, for as long as a slower one could be gentler. Two routes that leave someone with the same
// strain on the same day can go on in the same ways, so only the gentler is kept.
fn arrivals(trip: Trip, way: Way) -> List<Route> {
  var found = List<Route>(), tonight = Map<Strain, Route>(), date = trip.today
  tonight[trip.strain()] = Route {}

  while tonight.any((_, route) => found.all(quicker => route.cost < quicker.cost)) {
    var tomorrow = Map<Strain, Route>()
    date = days_after(date, 1)
    for strain, route in tonight {
      if strain.bed == airstrip { found.push(route) }
      for walk in choices(trip, way, strain, date) {
        cost = route.cost.after(trip, strain, walk)
        next = strain.after(walk.to, trip.limits)
        if tomorrow.get(next) is some(rival) and rival.cost <= cost { continue }
        tomorrow[next] = Route { days: route.days + [walk], cost }
      }
    }

    tonight = tomorrow
  }

  found
}

// Without news, a stay is only offered when a rest is due, since resting earlier never saves a day.
// Nothing is offered short of a pass that has closed for good, or the waiting would never end.
fn choices(trip: Trip, way: Way, strain: Strain, date: Date) -> List<Walk> {
  is_closed = closed_from(trip, way) is some(from) and from <= date
  if is_closed and not strain.bed.is_beyond_pass() { return [] }

  var allowed = walks.ahead(strain.bed, way).filter(walk => trip.allows(walk, strain))
  may_wait = not trip.news.is_empty() and strain.bed != airstrip
  if may_wait or strain.needs_rest(trip.limits) { allowed.push(Walk.staying_at(strain.bed)) }

  // No route comes back to a lodge that it has left.
  progress: Progress = if strain.bed == trip.tonight() { :not_set_off } else { :set_off }
  allowed.filter(walk => trip.is_open(walk, date, progress))
}

// The date from which this way is closed until further notice.
pub fn closed_from(trip: Trip, way: Way) -> Date? {
  if way == :over_pass { trip.news.closed_from() } else { none }
}

// Squaring favors even days over one easy day and one hard one. The cost of the day itself stops
// the walks from shrinking much below five hours, unless that spares a climb in thin air.
fn effort_of(trip: Trip, walk: Walk) -> Int {
  easy_minutes = 300
  climb = if walk.to.height > thin_air { max(0, walk.gain()) } else { 0 }
  easy_minutes.pow(2) + trip.minutes_for(walk).pow(2) + climb.pow(2)
}

// If there's no route at all, some walk from one lodge to the very next has to be against the
// limits.
fn barring_stage(trip: Trip, way: Way) -> Walk {
  var bed = trip.tonight()
  loop {
    stage = walks.ahead(bed, way).first() else panic("no stage bars the way")
    if trip.objection_to(stage) is not none { return stage }
    bed = stage.to
  }
}
