// The family's limits on climbing and rest.
import json { Json }

// Height only counts toward a rest day above this line, in metres.
pub const thin_air = 3000

// No walk reaches more than this many metres above the bed that it starts from. So the pass is only
// crossed from Phedi or High Camp, however fast someone walks.
pub const day_climb = 700

// The pass is crossed from before dawn, so that day may be longer than the others by this much.
pub const early_start_hours = 2

pub type NightlyGain = Int where 300 <= it <= 500
pub type RestAfter = Int where 600 <= it <= 1000
pub type DayHours = Int where 5 <= it <= 9

pub data Limits {
  nightly_gain: NightlyGain = 500,
  rest_after: RestAfter = 800,
  day_hours: DayHours = 7,
}

pub Limits is Json

data AllThree { nightly_gain: Int, rest_after: Int, day_hours: Int }

AllThree is Json

// All three limits are always saved, so if one is missing, its default mustn't stand in for it.
pub fn read_limits(text: Str) -> Limits? {
  if json.try_decode<AllThree>(text) is none { return none }
  json.try_decode<Limits>(text)
}

test "limits are read back as they were saved" (limits: Limits) {
  expect read_limits(json.encode(limits)) == limits
}
