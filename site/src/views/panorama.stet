// The trail from the side, with the nights so far and the way ahead.
import ../adviser
import ../clock
import ../family
import ../guest
import ../rules/itinerary { Day }
import ../rules/trail { Place }
import ./chosen_way
import ./layout { MarkSpots, label_spot, mark_spots, points, x_of, y_of }
import ./notices { Sign }
import ./scenery { Scenery }
import ./words { metres }

pub view Panorama() {
  live beds = guest.answers.diary.beds(clock.today)
  live days_on_trail = match adviser.advice {
    :plan(outlook) => outlook.prospect(chosen_way.way).itinerary()?.days.filter(is_on_trail) else []
    else => []
  }

  <svg
    class="panorama"
    viewBox="0 0 960 400"
    role="img"
    aria-label="The trail climbs to Lungta La, {metres(trail.pass.height)}, and drops to the airstrip at Hawa Tar. The lower loop goes round below it."
  >
    <Scenery/>
    for i, leg in trail.legs key i {
      <polyline class="leg" points={points([leg.from, leg.to])}/>
    }
    for day in @days_on_trail key day.date {
      if day.kind == :walking { <polyline class="route" points={points(day.walk.path)}/> }
    }
    if adviser.advice is :get_help(some(way_down)) {
      <polyline class="route way-down" points={points(way_down.walk.path)}/>
    }
    for place in Place.all {
      <Spot place={place} beds={@beds} stays={@days_on_trail.filter(day => day.walk.to == place)}/>
    }
  </svg>
}

fn is_on_trail(day: Day) -> Bool { day.kind is :walking | :rest | :wait }

// The stays are the days of the plan that end at this place. Their dates hang from it in a row.
// A click on it is a short cut for choosing tonight's lodge from the list, or for saying where
// someone who is ill is now.
view Spot(place: Place, beds: [Place], stays: [Day]) {
  is_ill = adviser.advice is :get_help(_)
  here = if adviser.advice is :get_help(way_down) { way_down?.walk.from } else { beds.last() }
  is_here = here == place
  can_choose = (is_ill or beds.is_empty()) and place.is_lodge()
  (label, spots) = (label_spot(place.stretch), mark_spots(place))

  <g
    class="spot {place.name}"
    class.tonight={is_here}
    class.slept={beds.has(place)}
    class.choosable={can_choose}
    class.landmark={place == trail.pass or place == trail.airstrip}
    transform="translate({x_of(place)} {y_of(place)})"
    role="presentation"
    on.click={
      if not can_choose { return }
      if is_ill { guest.set_place(place) } else { guest.set_lodge(clock.today, place) }
    }
  >
    <g class="marks">
      <circle class="glow" r="16"/>
      if place.is_lodge() { <path class="hut" d="M-5 4V-1.5H-7L0-7 7-1.5H5V4Z"/> }
      // Only the posts that the directions name are marked, since a nearer one may be uphill.
      if place.has_health_post
          and adviser.advice is :get_help(some(way))
          and way.walk.path.has(place) {
        <path class="health-post" d="M10-2h5v5h5v5h-5v5h-5V8H5V3h5Z"/>
      }
      <Dates stays={stays} first_row={if is_here { 1 } else { 0 }} spots={spots}/>
      // No lodge turns away someone who is ill.
      if not is_ill and family.notices.any(notice => notice.place == place) {
        size = if place.is_lodge() { 0.8 } else { 1.1 }
        <g class="notice" transform="translate({spots.sign_x} {spots.sign_y}) scale({size})">
          <Sign place={place}/>
        </g>
      }
      <text class="name" x={label.x} y={label.y} text-anchor={label.anchor}>{place.title}</text>
    </g>
  </g>
}

// The waits at a lodge come last, and share one mark, since a month of them wouldn't fit.
view Dates(stays: [Day], first_row: Int, spots: MarkSpots) {
  others = stays.filter(day => day.kind != :wait)
  waits = stays.filter(day => day.kind == :wait).map(day => day.date.day)

  for i, day in others key day.date {
    <g class="stay {day.kind.name}" transform="translate(0 {spots.step * (first_row + i)})">
      <circle r="10"/>
      <text y="4">"{day.date.day}"</text>
    </g>
  }
  if waits.first() is some(first) and waits.last() is some(last) {
    (x, width) = if waits.size == 1 { (0, 20) } else { (spots.lean, 44) }
    <g class="stay wait" transform="translate({x} {spots.step * (first_row + others.size)})">
      <rect x={-width / 2} y="-10" width={width} height="20" rx="10"/>
      <text y="4">
        {if waits.size == 1 { "{first}" } else { "{first}–{last}" }}
      </text>
    </g>
  }
}
