// When a rest day is due. A rest day is a second night in the same bed.
import ./limits { Limits, thin_air }
import ./trail { Place }

// What someone's nights so far have asked of them.
pub data Strain {
  bed: Place,
  // The metres gained in thin air since their last rest day.
  gained: Int,
  // The rest days that they owe for having climbed faster than the nightly limit.
  owed: Int,
}

// Nothing is known of the nights before the first, so this assumes that none was a rest.
fn Strain.first(bed: Place) -> Strain {
  Strain { bed, gained: max(0, bed.height - thin_air), owed: 0 }
}

pub fn Strain.after(self, bed: Place, limits: Limits) -> Strain {
  if bed.height <= thin_air { return Strain { bed, gained: 0, owed: 0 } }
  if bed == @bed { return Strain { bed, gained: 0, owed: max(0, @owed - 1) } }
  if bed.height <= @bed.height { return Strain { ..self, bed } }

  nights_needed = (bed.height - @bed.height).ceil_div(limits.nightly_gain)
  Strain {
    bed,
    gained: @gained + bed.height - max(@bed.height, thin_air),
    owed: @owed + nights_needed - 1,
  }
}

pub fn Strain.needs_rest(self, limits: Limits) -> Bool { @gained >= limits.rest_after or @owed > 0 }

// The beds are those of consecutive nights, oldest first.
pub fn strain_of(beds: [Place], limits: Limits) -> Strain {
  require not beds.is_empty()
  claim result.bed == beds[beds.size - 1]
  claim result.needs_rest(limits) == is_rest_due(beds, limits)

  var strain = Strain.first(beds[0])
  for night in 1..beds.size {
    invariant strain.bed == beds[night - 1]
    invariant strain.gained == gained_since_rest(beds[..night])
    invariant strain.owed == rests_owed(beds[..night], limits)

    strain = strain.after(beds[night], limits)
  }

  strain
}

// The family's rule, as the claims use it. It is written apart from Strain, so that each checks
// the other.
pub spec fn is_rest_due(beds: [Place], limits: Limits) -> Bool {
  gained_since_rest(beds) >= limits.rest_after or rests_owed(beds, limits) > 0
}

// A rest day starts the count again, and so does a night below the thin air.
spec fn gained_since_rest(beds: [Place]) -> Int {
  claim result >= 0

  tonight = beds.last() else return 0
  if tonight.height <= thin_air { return 0 }
  earlier = beds[..beds.size - 1]
  last_night = earlier.last() else return tonight.height - thin_air
  if tonight == last_night { return 0 }
  gained_since_rest(earlier) + max(0, tonight.height - max(last_night.height, thin_air))
}

// A climb that should have taken three nights and took one owes two rest days.
spec fn rests_owed(beds: [Place], limits: Limits) -> Int {
  claim result >= 0

  tonight = beds.last() else return 0
  earlier = beds[..beds.size - 1]
  last_night = earlier.last() else return 0
  if tonight.height <= thin_air { return 0 }
  if tonight == last_night { return max(0, rests_owed(earlier, limits) - 1) }
  rests_owed(earlier, limits) + max(0, tonight.height - last_night.height - 1) / limits.nightly_gain
}

// This is the harm, without the bookkeeping. Whoever has spent every night in thin air since some
// night, never twice running in one bed, and is now `rest_after` metres higher, is due a rest.
pub proof fn long_climb_is_noticed(beds: [Place], since: Int, limits: Limits) {
  require 0 <= since < beds.size
  require every night in since..beds.size { beds[night].height > thin_air }
  require every night in since + 1..beds.size { beds[night] != beds[night - 1] }

  spec climbed = beds[beds.size - 1].height - beds[since].height
  claim gained_since_rest(beds) >= climbed
  claim if climbed >= limits.rest_after { is_rest_due(beds, limits) }

  if since < beds.size - 1 { long_climb_is_noticed(beds[..beds.size - 1], since, limits) }
}

// So is whoever has just come up into thin air by more than the nightly limit.
pub proof fn hasty_climb_is_noticed(beds: [Place], limits: Limits) {
  require beds.size >= 2

  spec tonight = beds[beds.size - 1].height

  require tonight > thin_air and tonight - beds[beds.size - 2].height > limits.nightly_gain

  claim is_rest_due(beds, limits)
}

// The page stops asking at a night below the thin air, and nothing before that could matter.
pub proof fn low_night_settles_it(beds: [Place], since: Int, limits: Limits) {
  require 0 <= since < beds.size and beds[since].height <= thin_air
  claim gained_since_rest(beds[since..]) == gained_since_rest(beds)
  claim rests_owed(beds[since..], limits) == rests_owed(beds, limits)

  if since < beds.size - 1 { low_night_settles_it(beds[..beds.size - 1], since, limits) }
}
