import ./diary { Lodge }
import ./fixtures { SomeDays, SomePace, flight_after, full, trip_from }
import ./limits { Limits }
import ./news { Notice }
import ./trail { Place }
import ./walks { Walk }

type SomeDate = Int where 11 <= it <= 16

test "beyond the pass, no earlier nights would change the plan" (
  earlier: [Lodge; 3],
  pace: SomePace,
  limits: Limits,
  days_left: SomeDays,
  last_full_nights: [SomeDate; 2],
) {
  all_full: List<Notice> = [
    full(:marpo, 11, last_full_nights[0]),
    full(:syaubari, 11, last_full_nights[1]),
  ]
  for tonight in Place.all.filter(place => place.stretch == :far_side and place != trail.airstrip) {
    for count in 0..=all_full.size {
      notices = all_full[..count]
      told = Outlook.of(trip_from([tonight], pace, limits, notices), flight_after(days_left))
      beds: List<Place> = [earlier[0], earlier[1], earlier[2], tonight]
      whole = Outlook.of(trip_from(beds, pace, limits, notices), flight_after(days_left))
      expect told.verdict() == whole.verdict()
      expect told.pass.itinerary()?.days == whole.pass.itinerary()?.days
    }
  }
}

// Legs are written in the direction of the airstrip.
fn is_onward(walk: Walk) -> Bool {
  every i in 1..walk.path.size {
    trail.legs.any(leg => leg.from == walk.path[i - 1] and leg.to == walk.path[i])
  }
}

test "a walk toward the pass is called going on just when no step of it goes back" (
  last_night: Lodge,
  pace: SomePace,
  limits: Limits,
  days_left: SomeDays,
) {
  set_time_limit(120s)
  for tonight in Place.all.filter(place => place.is_lodge() and place.stretch != :far_side) {
    outlook = Outlook.of(trip_from([last_night, tonight], pace, limits), flight_after(days_left))
    goes_on = outlook.pass.itinerary()?.tomorrow() is some(day)
      and day.kind == :walking
      and is_onward(day.walk)
    expect (outlook.verdict() == :go_on) == goes_on
  }
}

test "each way's plan goes that way, sleeps in lodges, and rests only when a rest is due" (
  nights: [Lodge; 3],
  pace: SomePace,
  limits: Limits,
  days_left: SomeDays,
) {
  trip = trip_from(nights, pace, limits)
  if trip.tonight() == trail.airstrip { return }
  outlook = Outlook.of(trip, flight_after(days_left))
  is_beyond_pass = trip.tonight().stretch == :far_side
  if is_beyond_pass { expect outlook.lower == outlook.pass }
  for way in Way.all {
    plan = outlook.prospect(way).itinerary() else continue
    crossings = plan.days.count(day => day.walk.path.has(:lungta_la))
    expect crossings == if way == :over_pass and not is_beyond_pass { 1 } else { 0 }

    var beds = copy trip.beds
    for day in plan.days {
      expect day.walk.to != :lungta_la
      expect day.kind != :rest or rest.strain_of(beds, limits).needs_rest(limits)
      beds.push(day.walk.to)
    }
  }
}
