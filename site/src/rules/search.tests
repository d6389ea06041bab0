import ./diary { Lodge }
import ./fixtures { SomeDays, SomePace, due_a_rest, flight_after, full, trip_from }
import ./limits { Limits }
import ./news { Notice }
import ./trail { Place }

fn stops(trip: Trip, flight: Date, way: Way) -> List<Place> {
  itinerary = prospect(trip, flight, way).itinerary() else return []
  itinerary.days.filter(day => day.kind is :walking | :rest | :wait).map(day => day.walk.to)
}

test "the pass fits with exactly the days it needs, and not with one fewer" {
  // Climbs of 280 m and 460 m by Nilo Tal are more even than 490 m and 250 m by Dhunga Odar.
  expect stops(trip_from(due_a_rest), flight_after(7), :over_pass)
    == [:nak_kharka, :nilo_tal, :phedi, :chiso_pani, :marpo, :hawa_tar]
  expect prospect(trip_from(due_a_rest), flight_after(6), :over_pass) == :too_long(7)
}

test "more days are spent on smaller climbs" {
  expect stops(trip_from(due_a_rest), flight_after(20), :over_pass)
    == [:nak_kharka, :nilo_tal, :dhunga_odar, :phedi, :chiso_pani, :marpo, :hawa_tar]
}

test "the lower loop goes straight down, though a rest is due" {
  expect stops(trip_from(due_a_rest), flight_after(4), :lower_loop)
    == [:dobhan, :mahabhir, :hawa_tar]
}

test "someone who is too slow for the pass day is told which walk that is" {
  :too_hard(stage) =
    prospect(trip_from(due_a_rest, pace: 139), flight_after(30), :over_pass) else panic("fits")
  expect (stage.from, stage.to) == (:high_camp, :chiso_pani)
  expect stops(trip_from(due_a_rest, pace: 138), flight_after(30), :over_pass).has(:high_camp)
}

// The page explains a barred way by its hours, so no other limit may ever bar one.
test "the strictest limits allow the climb from each lodge to the next" {
  strictest = Limits { nightly_gain: 300, day_hours: 9 }
  for from in Place.all.filter(place => place.is_lodge() and place != airstrip) {
    for way in Way.all {
      expect trip_from([from], limits: strictest).objection_to(walks.ahead(from, way)[0]) is none
    }
  }
}

// A slow model, which shares only the trail with the search. It rereads all the nights for each
// day, and may rest whenever it likes.
fn model_needs_rest(beds: [Place], limits: Limits) -> Bool {
  var gained = max(0, beds[0].height - 3000), owed = 0
  for night in 1..beds.size {
    (from, to) = (beds[night - 1].height, beds[night].height)
    if to <= 3000 {
      (gained, owed) = (0, 0)
    } else if to == from {
      (gained, owed) = (0, max(0, owed - 1))
    } else if to > from {
      gained += to - max(from, 3000)
      owed += (to - from - 1) / limits.nightly_gain
    }
  }

  gained >= limits.rest_after or owed > 0
}

fn model_allows(trip: Trip, beds: [Place], walk: Walk) -> Bool {
  top = walk.path.map(place => place.height).max() else 0
  hours = trip.limits.day_hours + if top == 5320 { 2 } else { 0 }
  climb = if model_needs_rest(beds, trip.limits) { 0 } else { 700 }
  walk.to.height - walk.from.height <= trip.limits.nightly_gain
    and top - walk.from.height <= climb
    and walk.family_minutes * trip.pace <= hours * 6000
}

fn model_arrives(trip: Trip, way: Way, beds: [Place], days: Int) -> Bool {
  bed = beds[beds.size - 1]
  if bed == airstrip { return days >= 0 }
  if days <= 0 { return false }
  for walk in walks.ahead(bed, way).reversed() {
    if model_allows(trip, beds, walk) and model_arrives(trip, way, beds + [walk.to], days - 1) {
      return true
    }
  }

  is_rested =
    beds.size > 1 and beds[beds.size - 2] == bed and not model_needs_rest(beds, trip.limits)
  bed.height > 3000 and not is_rested and model_arrives(trip, way, beds + [bed], days - 1)
}

test "the search needs as few days as trying every route does" (
  nights: [Lodge; 3],
  pace: SomePace,
  limits: Limits,
  days_left: SomeDays,
  way: Way,
) {
  set_time_limit(120s)
  (trip, flight) = (trip_from(nights, pace, limits), flight_after(days_left))
  match prospect(trip, flight, way) {
    :fits(_, needed) | :too_long(needed) => {
      expect (prospect(trip, flight, way) is :fits(_, _)) == (needed <= days_left)
      expect model_arrives(trip, way, trip.beds, needed - 1)
      expect not model_arrives(trip, way, trip.beds, needed - 2)
    }
    :too_hard(stage) => expect not model_allows(trip, [:dobhan], stage)
    :closed(_) => panic("there is no news")
  }
}

test "a plan that fits tonight still fits on each evening that it's followed" (
  nights: [Lodge; 3],
  pace: SomePace,
  limits: Limits,
  days_left: SomeDays,
  way: Way,
) {
  var trip = trip_from(nights, pace, limits)
  flight = flight_after(days_left)
  if prospect(trip, flight, way) is not :fits(_, _) { return }
  while trip.tonight() != airstrip {
    tomorrow = prospect(trip, flight, way).itinerary()?.tomorrow() else panic("it no longer fits")
    expect model_allows(trip, trip.beds, tomorrow.walk)
    trip = Trip { ..trip, today: tomorrow.date, beds: trip.beds + [tomorrow.walk.to] }
  }

  expect trip.days_before(flight) >= 1
}

// The model goes on to the news and to waits, which are rules 2 and 9 in README.md. Its days count
// from tonight, which is day 0.
fn model_is_barred(trip: Trip, place: Place, day: Int) -> Bool {
  date = trip.today.day_number() + day
  trip.news.notices.any(notice => {
    last = if notice.until is :date(end) { end.day_number() } else { date }
    notice.place == place and notice.first.day_number() <= date <= last
  })
}

fn model_may_stay(trip: Trip, bed: Place, day: Int) -> Bool {
  bed != :high_camp
    or trip.tonight() == :high_camp
    or not model_is_barred(trip, :lungta_la, day + 1)
}

fn model_heeds(trip: Trip, walk: Walk, day: Int) -> Bool {
  not (walk.path.has(:lungta_la) and model_is_barred(trip, :lungta_la, day))
    and not (walk.to == :high_camp and model_is_barred(trip, :lungta_la, day + 1))
    and not model_is_barred(trip, walk.to, day)
}

data ModelPlan { stops: List<Place> = [], effort: Int = 0, waits: List<Int> = [] }

fn ModelPlan.rank(self) -> (Int, Int, Int) { (@effort, @waits.size, @waits.sum()) }

// Every plan that starts like this one and is at the airstrip within so many days. It may stay in
// any bed on any night that the rule for High Camp allows.
fn model_plans(trip: Trip, way: Way, plan: ModelPlan, days: Int) -> List<ModelPlan> {
  (beds, day) = (trip.beds + plan.stops, plan.stops.size + 1)
  bed = beds[beds.size - 1]
  if not model_arrives(trip, way, beds, days - plan.stops.size) { return [] }
  if bed == airstrip { return [plan] }

  var stay = ModelPlan { ..plan, stops: plan.stops + [bed], effort: plan.effort + 300 * 300 }
  if bed.stretch == :far_side or not model_needs_rest(beds, trip.limits) {
    stay.waits.push(bed.height)
  }

  var found = List<ModelPlan>()
  if model_may_stay(trip, bed, day) { found += model_plans(trip, way, stay, days) }
  for walk in walks.ahead(bed, way) {
    if not model_allows(trip, beds, walk) or not model_heeds(trip, walk, day) { continue }
    minutes = (walk.family_minutes * trip.pace + 499) / 500 * 5
    climb = if walk.to.height > 3000 { max(0, walk.to.height - bed.height) } else { 0 }
    effort = plan.effort + 300 * 300 + minutes * minutes + climb * climb
    found += model_plans(
      trip,
      way,
      ModelPlan { ..plan, stops: plan.stops + [walk.to], effort },
      days,
    )
  }

  found
}

type FewDays = Int where 0 <= it <= 3
type Mishap = full | closed | closed_for_good
data Upset { mishap: Mishap, day: SomeDays, days_earlier: FewDays, days_later: FewDays }
type Upsets = List<Upset> where it.size <= 4

// Notices that are drawn blindly seldom touch a plan, so these are put in its way.
fn notices_against(usual: [Place], upsets: [Upset]) -> List<Notice> {
  crossing = usual.find_where(stop => stop.stretch == :far_side) else 0
  upsets.filter_map(upset => {
    at = if upset.mishap == :full { upset.day % usual.size } else { crossing }
    (first, last) = (11 + at - upset.days_earlier, 11 + at + upset.days_later)
    if last > 31 or usual[at] == airstrip { return none }
    match upset.mishap {
      :full => full(usual[at], first, last)
      :closed => fixtures.closed(first, last)
      :closed_for_good => fixtures.closed_from(last - upset.days_earlier)
    }
  })
}

// A trip with such notices, and a flight that would leave it this slack if there were none.
fn upset_trip(
  beds: [Place],
  pace: SomePace,
  limits: Limits,
  way: Way,
  upsets: [Upset],
  slack: Int,
) -> (Trip, Date)? {
  least = try days_without_news(trip_from(beds, pace, limits), way)
  flight = flight_after(least + slack)
  usual = stops(trip_from(beds, pace, limits), flight, way)
  if usual.is_empty() { return none }
  (trip_from(beds, pace, limits, notices_against(usual, upsets)), flight)
}

test "with news, the plan is the one that trying every route and every wait would pick" (
  nights: [Lodge; 2],
  pace: SomePace,
  limits: Limits,
  way: Way,
  upsets: Upsets,
  slack: FewDays,
) {
  set_time_limit(120s)
  (trip, flight) = upset_trip(nights, pace, limits, way, upsets, slack) else return
  plans = model_plans(trip, way, ModelPlan {}, trip.days_before(flight) - 1)
  :fits(_, needed) = prospect(trip, flight, way) else {
    expect plans.is_empty()
    return
  }

  expect plans.map(plan => plan.stops.size + 1).min() == needed
  (chosen, usual) = (stops(trip, flight, way), stops(trip.without_news(), flight, way))
  if plans.any(plan => plan.stops == usual) { expect chosen == usual }
  expect plans.first_where(plan => plan.stops == chosen)?.rank()
    == plans.map(plan => plan.rank()).min()
}

test "with news, the least days are the model's, and a pass that's called closed can't be crossed" (
  nights: [Lodge; 2],
  pace: SomePace,
  limits: Limits,
  way: Way,
  upsets: Upsets,
) {
  set_time_limit(120s)
  (trip, flight) = upset_trip(nights, pace, limits, way, upsets, 0) else return
  match prospect(trip, flight, way) {
    :fits(_, needed) | :too_long(needed) => {
      expect model_plans(trip, way, ModelPlan {}, needed - 2).is_empty()
      later = days_after(trip.today, needed + 1)
      expect prospect(trip, later, way) is :fits(_, least) and least == needed
    }
    :closed(from) => expect not model_crosses(trip, trip.beds, from)
    :too_hard(_) => panic("news made the way too hard")
  }
}

// Whether any run of walks and stays is over the pass before that date.
fn model_crosses(trip: Trip, beds: [Place], before: Date) -> Bool {
  (bed, day) = (beds[beds.size - 1], beds.size - trip.beds.size + 1)
  if bed.stretch == :far_side { return true }
  if days_after(trip.today, day) >= before { return false }

  if model_may_stay(trip, bed, day) and model_crosses(trip, beds + [bed], before) { return true }
  walks.ahead(bed, :over_pass).any(walk => {
    model_allows(trip, beds, walk)
      and model_heeds(trip, walk, day)
      and model_crosses(trip, beds + [walk.to], before)
  })
}

test "a plan that the news has bent still fits on each evening that it's followed" (
  nights: [Lodge; 2],
  pace: SomePace,
  limits: Limits,
  way: Way,
  upsets: Upsets,
  slack: SomeDays,
) {
  (start, flight) = upset_trip(nights, pace, limits, way, upsets, slack) else return
  var trip = start
  if prospect(trip, flight, way) is not :fits(_, _) { return }
  while trip.tonight() != airstrip {
    tomorrow = prospect(trip, flight, way).itinerary()?.tomorrow() else panic("it no longer fits")
    expect model_allows(trip, trip.beds, tomorrow.walk)
    expect tomorrow.walk.is_stay() or model_heeds(trip, tomorrow.walk, 1)
    (today, beds) = (tomorrow.date, trip.beds + [tomorrow.walk.to])
    trip = Trip { ..trip, today, beds, news: trip.news.as_of(today) }
  }

  expect trip.days_before(flight) >= 1
}
