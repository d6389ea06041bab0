// Where things go in the panorama, which is 960 wide and 400 high. Heights are drawn to scale.
import ../rules/trail { Place, Stretch }

pub table x_of(place: Place) -> Int {
  :tallo_bazar  => 105
  :simalghat    => 155
  :okharbot     => 205
  :dobhan       => 255
  :sallaghari   => 298
  :seto_gompa   => 344
  :bhojpatra    => 386
  :nak_kharka   => 432
  :nilo_tal     => 472
  :dhunga_odar  => 516
  :phedi        => 556
  :high_camp    => 598
  :lungta_la    => 650
  :chiso_pani   => 722
  :marpo        => 770
  :syaubari     => 818
  :hawa_tar     => 866
  :gurans_danda => 440
  :mahabhir     => 590
  :kodobari     => 725
}

pub fn y_at(height: Int) -> Int { 595 - height / 10 }

pub fn y_of(place: Place) -> Int { y_at(place.height) }

// The points of a line through these places.
pub fn points(places: [Place]) -> Text {
  places.map(place => "{x_of(place)},{y_of(place)}").join(" ")
}

pub data LabelSpot { x: Int, y: Int, anchor: Literal }

// A name goes on the side of its place that the trail leaves clear.
pub table label_spot(stretch: Stretch) -> LabelSpot {
  :approach or :upper_valley => LabelSpot { x: -13, y: -7, anchor: "end" }
  :summit                    => LabelSpot { x: 0, y: -24, anchor: "middle" }
  :far_side                  => LabelSpot { x: 14, y: -6, anchor: "start" }
  :foothills                 => LabelSpot { x: 0, y: 27, anchor: "middle" }
}

// Each row of dates is a step from the last, and a wide one leans away from the next lodge.
pub data MarkSpots { step: Int, lean: Int, sign_x: Int, sign_y: Int }

// The dates hang below a lodge, unless its name is there or they would fall off the picture.
pub fn mark_spots(place: Place) -> MarkSpots {
  match (place, place.stretch) {
    (:tallo_bazar | :simalghat, _) | (_, :foothills) => MarkSpots {
      step: -21,
      lean: 0,
      sign_x: -17,
      sign_y: 2,
    }
    (_, :summit) => MarkSpots { step: 21, lean: 0, sign_x: 0, sign_y: 0 }
    (_, :far_side) => MarkSpots { step: 21, lean: -12, sign_x: 5, sign_y: -17 }
    else => MarkSpots { step: 21, lean: 12, sign_x: 0, sign_y: -17 }
  }
}
