// How the news bends a plan. Every trip here is on the evening of March 10.
import ./dates { days_after }
import ./fixtures {
  at_phedi, at_seto_gompa, closed, closed_from, flight_after, full, march, trip_from,
}
import ./news { Notice }
import ./search { Prospect, days_without_news, prospect }
import ./trail { Place }

// Each day on the trail, as its lodge, or as "rest" or "wait".
fn outline(found: Prospect) -> Text {
  itinerary = found.itinerary() else return "none"
  days = itinerary.days.filter(day => day.kind is :walking | :rest | :wait)
  days.map(day => if day.kind == :walking { day.walk.to.name } else { day.kind.name }).join(" ")
}

fn over_pass(beds: [Place], days_left: Int, notices: List<Notice>) -> Prospect {
  prospect(trip_from(beds, notices: notices), flight_after(days_left), :over_pass)
}

test "a closure is waited out low down, and High Camp is only reached on its last day" {
  expect outline(over_pass(at_seto_gompa, 18, [closed(14, 21)]))
    == "wait wait wait wait bhojpatra nak_kharka nilo_tal dhunga_odar rest phedi high_camp "
      + "chiso_pani marpo hawa_tar"
  expect over_pass(at_seto_gompa, 14, [closed(14, 21)]) == :too_long(15)
  expect days_without_news(trip_from(at_seto_gompa, notices: [closed(14, 21)]), :over_pass) == 8
}

test "the plan hurries to be over before the pass closes, or else calls it closed" {
  usual = outline(over_pass(at_seto_gompa, 13, []))
  expect usual == "bhojpatra nak_kharka rest nilo_tal dhunga_odar phedi chiso_pani marpo hawa_tar"
  expect outline(over_pass(at_seto_gompa, 13, [closed_from(18)])) == usual
  expect outline(over_pass(at_seto_gompa, 13, [closed_from(16)]))
    == "nak_kharka rest nilo_tal phedi chiso_pani marpo hawa_tar"
  expect over_pass(at_seto_gompa, 3, [closed_from(16)]) == :too_long(8)
  for days_left in [3, 89] {
    expect over_pass(at_seto_gompa, days_left, [closed_from(15)]) == :closed(march(15))
  }
}

test "other notices can hold a guest back until the pass has closed for good" {
  expect over_pass(at_phedi, 30, [closed(11, 14), closed_from(15)]) == :closed(march(15))
  expect over_pass(at_phedi, 30, [full(:chiso_pani, 11, 14), closed_from(15)]) == :closed(march(15))
}

test "a guest who is already at High Camp waits there" {
  expect outline(over_pass(at_phedi + [:high_camp], 9, [closed(11, 13)]))
    == "rest wait wait chiso_pani marpo hawa_tar"
}

test "a guest who would be held at High Camp by a full lodge until a closure waits below it" {
  trip =
    trip_from([:phedi, :phedi], pace: 120, notices: [full(:chiso_pani, 12, 12), closed(13, 15)])
  expect outline(prospect(trip, flight_after(12), :over_pass))
    .starts_with("wait wait wait wait high_camp chiso_pani")
}

test "the lower loop waits for a bed too, and takes no notice of the pass" {
  notices: List<Notice> = [closed_from(10), full(:gurans_danda, 11, 12), full(:mahabhir, 11, 12)]
  expect outline(prospect(trip_from([:dobhan], notices: notices), flight_after(9), :lower_loop))
    == "wait wait mahabhir hawa_tar"
}

test "a way that's too hard is too hard, whatever the news" {
  trip = trip_from(at_seto_gompa, pace: 139, notices: [closed_from(11)])
  expect prospect(trip, flight_after(30), :over_pass) is :too_hard(_)
}

test "notices that are years ahead, as on a device whose clock was reset, hold nobody up" {
  notices: List<Notice> = [closed(11, 20), closed_from(21), full(:marpo, 11, 31)]
  var trip = trip_from(at_seto_gompa, notices: notices)
  trip.today = days_after(march(10), -9000)
  flight = days_after(march(24), -9000)
  expect outline(prospect(trip, flight, :over_pass)) == outline(over_pass(at_seto_gompa, 13, []))
}
