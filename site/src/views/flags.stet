// The days that are left, as a string of prayer flags, and the sum that they make.
import icons { Icon }
import ../rules/itinerary { Itinerary, Kind }
import ./words { days }

table kind_name(kind: Kind) -> Str {
  :walking => "walking"
  :rest    => "resting"
  :wait    => "waiting"
  :in_hand => "in hand"
  :spare   => "spare"
}

pub view Flags(itinerary: Itinerary) {
  kinds = Kind.all.filter(kind => itinerary.count(kind) > 0)

  <ol class="flags" aria-hidden="true">
    for day in itinerary.days key day.date {
      <li class="flag {day.kind.name}">"{day.date.day}"</li>
    }
    <li class="flight"><Icon name={icons.plane_takeoff}/>"{itinerary.flight.day}"</li>
  </ol>
  <p class="sum">
    for i, kind in kinds key kind {
      if i > 0 { " + " }
      <span class="term {kind.name}">"{itinerary.count(kind)} {kind_name(kind)}"</span>
    }
    " = "
    <strong>"{days(itinerary.days_left())} before your flight"</strong>
  </p>
}
