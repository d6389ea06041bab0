import ./fixtures { closed, closed_from, due_a_rest, flight_after, full, march, trip_from }
import ./limits { Limits }

fn through(trip: Trip, days_left: Int, stops: [Place]) -> Itinerary? {
  var route = List<Walk>(), bed = trip.tonight()
  for stop in stops {
    route.push(walks.between(bed, stop) else Walk.staying_at(stop))
    bed = stop
  }

  Itinerary.of(trip, flight_after(days_left), route)
}

const rested: List<Place> = [:phedi, :phedi]
const crossing: List<Place> = [:chiso_pani, :syaubari, :hawa_tar]

test "the days run from tomorrow to the spare day before the flight" {
  itinerary = through(trip_from(rested), 6, [:phedi] + crossing) else panic("refused")
  expect itinerary.flight == march(17)
  expect itinerary.days.map(day => (Int(day.date.day), day.kind, day.minutes)) == [
    (11, :wait, 0), (12, :walking, 480), (13, :walking, 360), (14, :walking, 150),
    (15, :in_hand, 0), (16, :spare, 0),
  ]
}

test "the spare day can't be walked on" {
  expect through(trip_from(rested), 4, crossing) is not none
  expect through(trip_from(rested), 3, crossing) is none
  expect through(trip_from(rested), -5, crossing) is none
}

test "a route has to start from tonight's bed, and end at the airstrip" {
  expect through(trip_from(rested), 9, [:chiso_pani, :syaubari]) is none
  from_marpo = walks.between(:marpo, :hawa_tar) else panic("no walk")
  expect Itinerary.of(trip_from(rested), flight_after(9), [from_marpo]) is none
}

test "the nightly gain may be reached but not passed" {
  for (nightly_gain, fits) in [(460, true), (459, false)] {
    trip = trip_from([:nilo_tal, :nilo_tal], limits: Limits { nightly_gain })
    expect (through(trip, 9, [:phedi] + crossing) is not none) == fits
  }
}

test "the pass isn't crossed while a rest is due, though the next bed is lower" {
  trip = trip_from([:nak_kharka, :nak_kharka, :dhunga_odar, :high_camp])
  expect through(trip, 9, crossing) is none
  expect through(trip, 9, [:high_camp] + crossing) is not none
}

test "someone who is due a rest may go down instead" {
  trip = trip_from(due_a_rest)
  expect through(trip, 9, [:dobhan, :mahabhir, :hawa_tar]) is not none
}

test "the pass day may take two hours more than the others, at the guest's own pace" {
  expect through(trip_from(rested, pace: 112), 9, crossing) is not none
  expect through(trip_from(rested, pace: 113), 9, crossing) is none
}

test "even a fast walker doesn't cross from below Phedi" {
  trip = trip_from([:dhunga_odar, :dhunga_odar], pace: 80)
  expect through(trip, 9, crossing) is none
}

fn fits_with(notice: Notice, beds: [Place], stops: [Place]) -> Bool {
  through(trip_from(beds, notices: [notice]), 9, stops) is not none
}

test "the pass isn't crossed on a closed date" {
  expect not fits_with(closed(11, 11), rested, crossing)
  expect not fits_with(closed_from(11), rested, crossing)
  expect fits_with(closed(10, 10), rested, crossing)
  expect fits_with(closed_from(12), rested, crossing)
  expect fits_with(closed(11, 11), rested, [:phedi] + crossing)
}

test "nobody is sent up to High Camp before a closed date, but whoever is there may stay" {
  expect not fits_with(closed(12, 12), rested, [:high_camp, :high_camp] + crossing)
  expect fits_with(closed(11, 11), rested, [:high_camp] + crossing)
  expect fits_with(closed(11, 12), [:high_camp], [:high_camp, :high_camp] + crossing)
}

test "nobody who was sent up to High Camp rests or waits there on the eve of a closed date" {
  for beds in [rested, [:nak_kharka, :nak_kharka, :dhunga_odar, :phedi]] {
    expect not fits_with(closed(13, 13), beds, [:high_camp, :high_camp, :high_camp] + crossing)
    expect fits_with(closed(14, 14), beds, [:high_camp, :high_camp] + crossing)
  }
}

test "whoever leaves High Camp and comes back has been sent up like anyone else" {
  down_and_up: List<Place> = [:phedi, :high_camp, :high_camp, :high_camp]
  expect not fits_with(closed(14, 14), [:high_camp, :high_camp], down_and_up + crossing)
  expect fits_with(closed(16, 16), [:high_camp, :high_camp], down_and_up + crossing)
}

test "nobody arrives at a full lodge, but they may walk through it or keep their bed" {
  expect not fits_with(full(:chiso_pani, 11, 11), rested, crossing)
  expect fits_with(full(:marpo, 11, 20), rested, crossing)
  expect fits_with(full(:chiso_pani, 12, 20), rested, [:chiso_pani] + crossing)
}

test "a night in the same bed is a wait unless a rest is due, and always is beyond the pass" {
  stops: List<Place> = [:phedi, :phedi, :chiso_pani] + crossing + [:hawa_tar]
  itinerary = through(trip_from([:phedi]), 8, stops) else panic("refused")
  expect itinerary.days.map(day => day.kind)
    == [:rest, :wait, :walking, :wait, :walking, :walking, :in_hand, :spare]

  beyond = through(trip_from([:chiso_pani]), 4, crossing) else panic("refused")
  expect beyond.tomorrow().kind == :wait
}

test "a wait starts the count toward a rest again" {
  trip = trip_from([:dobhan, :seto_gompa, :bhojpatra])
  onward: List<Place> = [:nilo_tal, :dhunga_odar, :phedi, :phedi] + crossing
  expect through(trip, 9, onward) is none
  expect through(trip, 9, [:bhojpatra] + onward)?.tomorrow().kind == :wait
}
