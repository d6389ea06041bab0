// The Lungta La trail, which is made up. It climbs one valley, crosses the pass, and comes down to
// an airstrip. The lower loop leaves it at Dobhan, and goes round the mountain to the same
// airstrip.
import json { Json }

pub type Stretch = approach | upper_valley | summit | far_side | foothills

pub table Place | title: Str     | height: Int | stretch: Stretch | has_health_post: Bool {
  tallo_bazar   | "Tallo Bazar"  | 2150        | :approach        | true
  simalghat     | "Simalghat"    | 2420        | :approach        | false
  okharbot      | "Okharbot"     | 2690        | :approach        | false
  dobhan        | "Dobhan"       | 2940        | :approach        | true
  sallaghari    | "Sallaghari"   | 3210        | :upper_valley    | false
  seto_gompa    | "Seto Gompa"   | 3430        | :upper_valley    | true
  bhojpatra     | "Bhojpatra"    | 3700        | :upper_valley    | false
  nak_kharka    | "Nak Kharka"   | 3900        | :upper_valley    | false
  nilo_tal      | "Nilo Tal"     | 4180        | :upper_valley    | true
  dhunga_odar   | "Dhunga Odar"  | 4390        | :upper_valley    | false
  phedi         | "Phedi"        | 4640        | :upper_valley    | false
  high_camp     | "High Camp"    | 4860        | :upper_valley    | false
  lungta_la     | "Lungta La"    | 5320        | :summit          | false
  chiso_pani    | "Chiso Pani"   | 4380        | :far_side        | false
  marpo         | "Marpo"        | 3760        | :far_side        | true
  syaubari      | "Syaubari"     | 3120        | :far_side        | false
  hawa_tar      | "Hawa Tar"     | 2560        | :far_side        | true
  gurans_danda  | "Gurans Danda" | 3150        | :foothills       | false
  mahabhir      | "Mahabhir"     | 2870        | :foothills       | false
  kodobari      | "Kodobari"     | 2640        | :foothills       | false
}

pub Place is Json

pub const pass = Place.lungta_la
pub const last_before_pass = Place.high_camp
pub const airstrip = Place.hawa_tar
pub const fork = Place.dobhan

// Every place has beds, except the top of the pass.
pub fn Place.is_lodge(self) -> Bool { self != pass }

// This includes the airstrip. Both ways only go down from here.
pub fn Place.is_beyond_pass(self) -> Bool { @stretch == :far_side }

// These are in order from the top down.
pub const lodges_beyond_pass: List<Place> = Place.all.filter(place => place.is_beyond_pass())

expect lodges_beyond_pass == [:chiso_pani, :marpo, :syaubari, :hawa_tar]

// The two ways to the airstrip. Beyond the pass they are the same.
pub type Way = over_pass | lower_loop

// A leg joins two neighbors, and is written in the direction of the airstrip. Its times are the
// family's own.
pub data Leg { from: Place, to: Place, minutes: Int, minutes_back: Int }

pub const legs: List<Leg> = [
  Leg { from: :tallo_bazar, to: :simalghat, minutes: 120, minutes_back: 90 },
  Leg { from: :simalghat, to: :okharbot, minutes: 135, minutes_back: 90 },
  Leg { from: :okharbot, to: :dobhan, minutes: 120, minutes_back: 90 },
  Leg { from: :dobhan, to: :sallaghari, minutes: 135, minutes_back: 90 },
  Leg { from: :sallaghari, to: :seto_gompa, minutes: 120, minutes_back: 75 },
  Leg { from: :seto_gompa, to: :bhojpatra, minutes: 150, minutes_back: 90 },
  Leg { from: :bhojpatra, to: :nak_kharka, minutes: 120, minutes_back: 75 },
  Leg { from: :nak_kharka, to: :nilo_tal, minutes: 165, minutes_back: 90 },
  Leg { from: :nilo_tal, to: :dhunga_odar, minutes: 135, minutes_back: 75 },
  Leg { from: :dhunga_odar, to: :phedi, minutes: 150, minutes_back: 90 },
  Leg { from: :phedi, to: :high_camp, minutes: 90, minutes_back: 45 },
  Leg { from: :high_camp, to: :lungta_la, minutes: 180, minutes_back: 90 },
  Leg { from: :lungta_la, to: :chiso_pani, minutes: 210, minutes_back: 360 },
  Leg { from: :chiso_pani, to: :marpo, minutes: 180, minutes_back: 300 },
  Leg { from: :marpo, to: :syaubari, minutes: 180, minutes_back: 285 },
  Leg { from: :syaubari, to: :hawa_tar, minutes: 150, minutes_back: 240 },
  Leg { from: :dobhan, to: :gurans_danda, minutes: 195, minutes_back: 150 },
  Leg { from: :gurans_danda, to: :mahabhir, minutes: 165, minutes_back: 210 },
  Leg { from: :mahabhir, to: :kodobari, minutes: 180, minutes_back: 195 },
  Leg { from: :kodobari, to: :hawa_tar, minutes: 150, minutes_back: 165 },
]

// The family's time from a place to its neighbor, as the claims use it. There is none if no leg
// joins the two.
pub spec fn leg_minutes(from: Place, to: Place) -> Int? {
  if legs.first_where(leg => leg.from == from and leg.to == to) is some(onward) {
    return onward.minutes
  }

  legs.first_where(leg => leg.from == to and leg.to == from)?.minutes_back
}

// No leg is listed twice with different times, and each takes longer uphill than down.
claim every leg in legs {
  leg_minutes(leg.from, leg.to) == leg.minutes and leg_minutes(leg.to, leg.from) == leg.minutes_back
}

claim every leg in legs {
  if leg.from.height < leg.to.height {
    0 < leg.minutes_back < leg.minutes
  } else {
    0 < leg.minutes < leg.minutes_back
  }
}

pub data Step { to: Place, minutes: Int }

// The steps to each of a place's neighbors.
pub fn steps_from(place: Place) -> List<Step> {
  claim every step in result { leg_minutes(place, step.to) == step.minutes }

  steps_back(place) + steps_onward(place)
}

fn steps_onward(place: Place) -> List<Step> {
  legs.filter(leg => leg.from == place).map(leg => Step { to: leg.to, minutes: leg.minutes })
}

fn steps_back(place: Place) -> List<Step> {
  legs.filter(leg => leg.to == place).map(leg => Step { to: leg.from, minutes: leg.minutes_back })
}

// Someone who is on the wrong branch for their way first goes back to the fork.
pub fn next_step(place: Place, way: Way) -> Step? {
  claim if result is some(step) { leg_minutes(place, step.to) == step.minutes }
  claim (result is none) == (place == airstrip)

  match (way, place.stretch) {
    (:over_pass, :foothills) | (:lower_loop, :upper_valley) => steps_back(place).first()
    (:lower_loop, _) if place == fork => steps_onward(place).last()
    else => steps_onward(place).first()
  }
}
