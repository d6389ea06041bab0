import ./fixtures { trip_from }
import ./limits { Limits }
import ./trail { Place }

fn stops(trip: Trip, way: Way) -> List<Place> {
  itinerary = prospect(trip, way).itinerary() else return []
  itinerary.days.filter(day => day.kind is :walking | :rest).map(day => day.walk.to)
}

const due_a_rest: List<Place> = [:dobhan, :seto_gompa, :nak_kharka]

test "the pass fits with exactly the days it needs, and not with one fewer" {
  // Climbs of 280 m and 460 m by Nilo Tal are more even than 490 m and 250 m by Dhunga Odar.
  expect stops(trip_from(due_a_rest, 7), :over_pass)
    == [:nak_kharka, :nilo_tal, :phedi, :chiso_pani, :marpo, :hawa_tar]
  expect prospect(trip_from(due_a_rest, 6), :over_pass) == :too_long(7)
}

test "more days are spent on smaller climbs" {
  expect stops(trip_from(due_a_rest, 20), :over_pass)
    == [:nak_kharka, :nilo_tal, :dhunga_odar, :phedi, :chiso_pani, :marpo, :hawa_tar]
}

test "the lower loop goes straight down, though a rest is due" {
  expect stops(trip_from(due_a_rest, 4), :lower_loop) == [:dobhan, :mahabhir, :hawa_tar]
}

test "someone who is too slow for the pass day is told which walk that is" {
  :too_hard(stage) = prospect(trip_from(due_a_rest, 30, pace: 139), :over_pass) else panic("fits")
  expect (stage.from, stage.to) == (:high_camp, :chiso_pani)
  expect stops(trip_from(due_a_rest, 30, pace: 138), :over_pass).has(:high_camp)
}

// The page explains a barred way by its hours, so no other limit may ever bar one.
test "the strictest limits allow the climb from each lodge to the next" {
  strictest = Limits { nightly_gain: 300, day_hours: 9 }
  for from in Place.all.filter(place => place.is_lodge() and place != airstrip) {
    for way in Way.all {
      expect trip_from([from], 1, limits: strictest).objection_to(walks.ahead(from, way)[0]) is none
    }
  }
}

// A slow model, which shares only the trail with the search. It rereads all the nights for each
// day, and may rest whenever it likes.
fn model_needs_rest(beds: [Place], limits: Limits) -> Bool {
  var gained = max(0, beds[0].height - 3000), owed = 0
  for night in 1..beds.size {
    (from, to) = (beds[night - 1].height, beds[night].height)
    if to <= 3000 {
      (gained, owed) = (0, 0)
    } else if to == from {
      (gained, owed) = (0, max(0, owed - 1))
    } else if to > from {
      gained += to - max(from, 3000)
      owed += (to - from - 1) / limits.nightly_gain
    }
  }

  gained >= limits.rest_after or owed > 0
}

fn model_allows(trip: Trip, beds: [Place], walk: Walk) -> Bool {
  top = walk.path.map(place => place.height).max() else 0
  hours = trip.limits.day_hours + if top == 5320 { 2 } else { 0 }
  climb = if model_needs_rest(beds, trip.limits) { 0 } else { 700 }
  walk.to.height - walk.from.height <= trip.limits.nightly_gain
    and top - walk.from.height <= climb
    and walk.family_minutes * trip.pace <= hours * 6000
}

fn model_arrives(trip: Trip, way: Way, beds: [Place], days: Int) -> Bool {
  bed = beds[beds.size - 1]
  if bed == airstrip { return days >= 0 }
  if days <= 0 { return false }
  for walk in walks.ahead(bed, way).reversed() {
    if model_allows(trip, beds, walk) and model_arrives(trip, way, beds + [walk.to], days - 1) {
      return true
    }
  }

  is_rested =
    beds.size > 1 and beds[beds.size - 2] == bed and not model_needs_rest(beds, trip.limits)
  bed.height > 3000 and not is_rested and model_arrives(trip, way, beds + [bed], days - 1)
}

type Lodge = Place where it.is_lodge()
type SomePace = Int where 80 <= it <= 170
type SomeDays = Int where 0 <= it <= 25

test "the search needs as few days as trying every route does" (
  nights: [Lodge; 3],
  pace: SomePace,
  limits: Limits,
  days_left: SomeDays,
  way: Way,
) {
  set_time_limit(120s)
  trip = trip_from(nights, days_left, pace, limits)
  match prospect(trip, way) {
    :fits(_, needed) | :too_long(needed) => {
      expect (prospect(trip, way) is :fits(_, _)) == (needed <= days_left)
      expect model_arrives(trip, way, trip.beds, needed - 1)
      expect not model_arrives(trip, way, trip.beds, needed - 2)
    }
    :too_hard(stage) => expect not model_allows(trip, [:dobhan], stage)
    :closed(_) => panic("there is no news")
  }
}

test "a plan that fits tonight still fits on each evening that it's followed" (
  nights: [Lodge; 3],
  pace: SomePace,
  limits: Limits,
  days_left: SomeDays,
  way: Way,
) {
  var trip = trip_from(nights, days_left, pace, limits)
  if prospect(trip, way) is not :fits(_, _) { return }
  while trip.tonight() != airstrip {
    tomorrow = prospect(trip, way).itinerary()?.tomorrow() else panic("it no longer fits")
    expect model_allows(trip, trip.beds, tomorrow.walk)
    trip = Trip { ..trip, today: tomorrow.date, beds: trip.beds + [tomorrow.walk.to] }
  }

  expect trip.days_left() >= 1
}
