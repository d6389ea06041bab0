fn lodges_ahead(from: Place, way: Way) -> List<Place> { ahead(from, way).map(walk => walk.to) }

test "both ways lead from every lodge to the airstrip, and nobody sleeps on the pass" {
  for from in Place.all.filter(place => place.is_lodge() and place != trail.airstrip) {
    for way in Way.all {
      expect lodges_ahead(from, way).last() == trail.airstrip
      expect not lodges_ahead(from, way).has(trail.pass)
    }
  }
}

test "only the way over the pass crosses it, and only from the near side" {
  for from in Place.all.filter(place => place.is_lodge()) {
    is_near = from.stretch != :far_side
    expect ahead(from, :over_pass).any(walk => walk.crosses_pass()) == is_near
    expect not ahead(from, :lower_loop).any(walk => walk.crosses_pass())
  }
}

test "someone on the other branch goes back to the fork" {
  expect lodges_ahead(:seto_gompa, :lower_loop)
    == [:sallaghari, :dobhan, :gurans_danda, :mahabhir, :kodobari, :hawa_tar]
  expect lodges_ahead(:mahabhir, :over_pass)[..3] == [:gurans_danda, :dobhan, :sallaghari]
}

test "a walk takes the sum of its legs, in the direction that it's walked" {
  expect between(:dobhan, :seto_gompa)?.family_minutes == 135 + 120
  expect between(:seto_gompa, :dobhan)?.family_minutes == 75 + 90
  expect between(:phedi, :chiso_pani)?.family_minutes == 90 + 180 + 210
  expect between(:dobhan, :hawa_tar)?.family_minutes == 195 + 165 + 180 + 150
}

expect between(:dobhan, :dobhan) is none
expect between(:marpo, :phedi) is none
expect ahead(trail.airstrip, :over_pass).is_empty()
