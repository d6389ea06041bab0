fn strain(beds: [Place]) -> (Int, Int, Bool) {
  found = strain_of(beds, Limits {})
  (found.gained, found.owed, found.needs_rest(Limits {}))
}

test "only the metres above 3,000 count toward a rest" {
  expect strain([:simalghat, :okharbot, :dobhan]) == (0, 0, false)
  expect strain([:dobhan, :seto_gompa, :bhojpatra]) == (700, 0, false)
  expect strain([:dobhan, :seto_gompa, :nak_kharka]) == (900, 0, true)
}

test "a rest is due at the limit itself" {
  beds: List<Place> = [:dobhan, :seto_gompa, :nak_kharka]
  for (rest_after, is_due) in [(900, true), (901, false)] {
    limits = Limits { rest_after }
    expect strain_of(beds, limits).needs_rest(limits) == is_due
  }
}

test "a rest day starts the count again" {
  expect strain([:seto_gompa, :nak_kharka, :nak_kharka]) == (0, 0, false)
  expect strain([:nak_kharka, :nak_kharka, :dhunga_odar]) == (490, 0, false)
}

test "going down only stands in for a rest once it's below 3,000 m" {
  expect strain([:seto_gompa, :nak_kharka, :sallaghari]) == (900, 0, true)
  expect strain([:seto_gompa, :nak_kharka, :dobhan]) == (0, 0, false)
}

test "each night that a hasty climb skipped is owed as a rest day" {
  expect strain([:okharbot, :sallaghari]) == (210, 1, true)
  expect strain([:dobhan, :nilo_tal]) == (1180, 2, true)
  expect strain([:dobhan, :nilo_tal, :nilo_tal]) == (0, 1, true)
  expect strain([:dobhan, :nilo_tal, :nilo_tal, :nilo_tal]) == (0, 0, false)
}

test "the nights that we aren't told of are taken to have had no rest" {
  expect strain([:nilo_tal]) == (1180, 0, true)
}
