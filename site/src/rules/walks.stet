// A walk is one day's journey along the trail.
import ./trail { Place, Step, Way, leg_minutes }

// The path has every place on the walk, in order, with both of its ends.
pub type Walk {
  pub readonly from: Place,
  pub readonly to: Place,
  pub readonly path: List<Place>,
  pub readonly family_minutes: Int,
}
  claim @path.first() == @from and @path.last() == @to
  // It follows the trail and skips no place, so it can't hide a climb. It takes what its legs take.
  claim every i in 1..@path.size { leg_minutes(@path[i - 1], @path[i]) is not none }
  claim @family_minutes == minutes_along(@path)

spec fn minutes_along(path: [Place]) -> Int {
  if path.size < 2 { return 0 }
  end = path.size - 1
  minutes_along(path[..end]) + (leg_minutes(path[end - 1], path[end]) else 0)
}

// A walk that goes nowhere, as on a rest day.
pub fn Walk.staying_at(place: Place) -> Walk {
  Walk { from: place, to: place, path: [place], family_minutes: 0 }
}

pub fn Walk.extend(edit self, step: Step) {
  proved require leg_minutes(@to, step.to) == step.minutes

  @to = step.to
  @path.push(step.to)
  @family_minutes += step.minutes
}

pub fn Walk.is_stay(self) -> Bool { @from == @to }

// How much higher the bed at its end is than the bed at its start.
pub fn Walk.gain(self) -> Int { @to.height - @from.height }

pub fn Walk.crosses_pass(self) -> Bool { @path.has(trail.pass) }

pub fn Walk.stays_within(self, height: Int) -> Bool { @path.all(place => place.height <= height) }

// The walk to each lodge that lies ahead on a way, nearest first.
pub fn ahead(from: Place, way: Way) -> List<Walk> {
  claim every walk in result { walk.from == from and walk.to.is_lodge() }

  var walk = Walk.staying_at(from), found = List<Walk>()
  while trail.next_step(walk.to, way) is some(step) {
    walk.extend(step)
    if walk.to.is_lodge() { found.push(walk) }
  }

  found
}

// The quicker walk between two lodges. There is none if neither way leads from one to the other.
pub fn between(from: Place, to: Place) -> Walk? {
  claim if result is some(walk) { walk.from == from and walk.to == to }

  options = Way.all.flat_map(way => ahead(from, way)).filter(walk => walk.to == to)
  options.min_by(walk => walk.family_minutes)
}
