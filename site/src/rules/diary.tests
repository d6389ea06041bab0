import ./fixtures { march }
import ./limits { Limits }
import ./rest

fn three_nights() -> Diary {
  var diary = Diary()
  diary.set_lodge(march(3), :bhojpatra)
  diary.set_lodge(march(1), :dobhan)
  diary.set_lodge(march(2), :seto_gompa)
  diary.set_minutes(march(2), 300)
  diary.set_minutes(march(3), 180)
  diary
}

test "beds are in the order of their dates, whatever order they were given in" {
  expect three_nights().beds(march(3)) == [:dobhan, :seto_gompa, :bhojpatra]
}

test "a night that's missing ends the run" {
  var diary = three_nights()
  diary.set_lodge(march(2), none)
  expect diary.beds(march(3)) == [:bhojpatra]
  expect diary.beds(march(4)).is_empty()
}

test "a rest stays owed however long ago the hasty climb was" {
  var diary = Diary()
  diary.set_lodge(march(1), :simalghat)

  // These two lodges are only 60 m apart in height, so going to and fro adds little to the climb.
  for day in 2..=31 {
    diary.set_lodge(march(day), if day % 2 == 0 { :gurans_danda } else { :sallaghari })
    beds = diary.beds(march(day))
    expect rest.strain_of(beds, Limits {}).needs_rest(Limits {})
    expect beds.size == day
  }
}

test "nights after today are left out, as when the clock is put back" {
  expect three_nights().beds(march(2)) == [:dobhan, :seto_gompa]
  expect three_nights().timings(march(2)) == [Timing { minutes: 300, family_minutes: 255 }]
}

test "a walk counts toward the pace for three weeks" {
  expect three_nights().timings(march(22)).map(timing => timing.minutes) == [180, 300]
  expect three_nights().timings(march(23)).map(timing => timing.minutes) == [180]
}

test "changing a lodge forgets the times to and from it, and choosing it again doesn't" {
  var diary = three_nights()
  diary.set_lodge(march(2), :seto_gompa)
  expect diary.timings(march(3)).size == 2
  diary.set_lodge(march(2), :sallaghari)
  expect diary.timings(march(3)).is_empty()
}

test "we ask about every night since the oldest answer, and one more" {
  expect Diary().dates_to_ask(march(3)) == [march(3)]
  expect three_nights().dates_to_ask(march(4)).map(date => Int(date.day)) == [4, 3, 2, 1, 28]
  expect three_nights().dates_to_ask(march(31)) == [march(31)]
}

test "a diary that was saved before there were places still opens, with no night in doubt" {
  diary = json.decode<Diary>(`{"nights":{"2027-03-01":{"lodge":"phedi","minutes":150}}}`)
  expect diary.place_on(march(1)) == :phedi and diary.minutes_on(march(1)) == 150
  expect diary.next_doubt() is none
}

test "a diary that sleeps on the pass can't be read" {
  saved = json.encode(three_nights())
  expect json.try_decode<Diary>(saved) == three_nights()
  expect json.try_decode<Diary>(saved.replace("dobhan", "lungta_la")) is none
}

expect not goes_back_far_enough([])
expect not goes_back_far_enough([:seto_gompa, :bhojpatra])
expect goes_back_far_enough([:dobhan, :seto_gompa])
expect not goes_back_far_enough([:bhojpatra, :bhojpatra, :nilo_tal])
expect not goes_back_far_enough([:seto_gompa, :bhojpatra, :bhojpatra, :nilo_tal])
expect goes_back_far_enough([:dobhan, :seto_gompa, :bhojpatra, :bhojpatra, :nilo_tal])
expect not goes_back_far_enough([Place.phedi; 20])
expect goes_back_far_enough([Place.phedi; 21])
expect goes_back_far_enough([:chiso_pani])
expect not goes_back_far_enough([:gurans_danda])
