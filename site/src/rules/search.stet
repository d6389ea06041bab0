// The search for nightly stops. It only proposes routes, and Itinerary.of checks the one we use.
import ./itinerary { Itinerary }
import ./limits { thin_air }
import ./rest { Strain }
import ./trail { Way, airstrip }
import ./trip { Trip }
import ./walks { Walk }

// What one way to the airstrip holds for a guest. The days that it needs include the spare day.
pub type Prospect =
  | fits(itinerary: Itinerary, days_needed: Int)
  | too_long(days_needed: Int)
  | too_hard(stage: Walk)

pub fn Prospect.itinerary(self) -> Itinerary? {
  :fits(itinerary, _) = self else return none
  itinerary
}

// Chooses the gentlest of the routes that are short enough.
pub fn prospect(trip: Trip, way: Way) -> Prospect {
  claim if result is :fits(itinerary, _) { itinerary.trip == trip }
  claim if result is :too_long(needed) { needed > trip.days_left() }

  routes = arrivals(trip, way)
  quickest = routes.first() else return :too_hard(barring_stage(trip, way))
  days_needed = quickest.days.size + 1
  in_time = routes.filter(route => route.days.size < trip.days_left())
  gentlest = in_time.min_by(route => route.effort) else return :too_long(days_needed)
  itinerary = Itinerary.of(trip, gentlest.days) else panic("the search broke one of the limits")
  :fits(itinerary, days_needed)
}

data Route { days: List<Walk> = [], effort: Int = 0 }

// The gentlest route to the airstrip for each number of days that it can be done in, quickest
// first. Two routes that leave someone with the same strain on the same day can go on in the same
// ways, so only the gentler is kept.
fn arrivals(trip: Trip, way: Way) -> List<Route> {
  var found = List<Route>(), tonight = Map<Strain, Route>()
  tonight[trip.strain()] = Route {}

  while not tonight.is_empty() {
    var tomorrow = Map<Strain, Route>()
    for strain, route in tonight {
      if strain.bed == airstrip { found.push(route) }
      for walk in choices(trip, way, strain) {
        effort = route.effort + effort_of(trip, walk)
        next = strain.after(walk.to, trip.limits)
        if tomorrow.get(next) is some(rival) and rival.effort <= effort { continue }
        tomorrow[next] = Route { days: route.days + [walk], effort }
      }
    }

    tonight = tomorrow
  }

  found
}

// A rest is only offered when one is due. Resting earlier never saves a day.
fn choices(trip: Trip, way: Way, strain: Strain) -> List<Walk> {
  var allowed = walks.ahead(strain.bed, way).filter(walk => trip.allows(walk, strain))
  if strain.needs_rest(trip.limits) { allowed.push(Walk.staying_at(strain.bed)) }
  allowed
}

// Squaring favors even days over one easy day and one hard one. The cost of the day itself stops
// the walks from shrinking much below five hours, unless that spares a climb in thin air.
fn effort_of(trip: Trip, walk: Walk) -> Int {
  easy_minutes = 300
  climb = if walk.to.height > thin_air { max(0, walk.gain()) } else { 0 }
  easy_minutes.pow(2) + trip.minutes_for(walk).pow(2) + climb.pow(2)
}

// If there's no route at all, some walk from one lodge to the very next has to be against the
// limits.
fn barring_stage(trip: Trip, way: Way) -> Walk {
  var bed = trip.tonight()
  loop {
    stage = walks.ahead(bed, way).first() else panic("no stage bars the way")
    if trip.objection_to(stage) is not none { return stage }
    bed = stage.to
  }
}
