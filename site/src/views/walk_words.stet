// A day's walk in words, for the verdict in the evening and the reminder the next morning.
import ../rules/itinerary { Day }
import ./words { duration, metres }

pub type Told = the_evening_before | on_the_day

pub fn describe_walk(day: Day, told: Told) -> Text {
  walk = day.walk
  start = "{opening(told, walk.crosses_pass())} {duration(day.minutes)}"
  change = "{metres(walk.gain().abs())} {if walk.gain() > 0 { "higher" } else { "lower" }}"
  match told {
    :the_evening_before => "{start} and sleep at {walk.to.title}, {change} than tonight."
    :on_the_day => "{start} from {walk.from.title}, and you sleep {change} than last night."
  }
}

table opening(told: Told, crosses_pass: Bool) -> Str {
  :the_evening_before | false => "Tomorrow you walk for"
  :the_evening_before | true  => "Tomorrow you start before dawn to cross the pass. You walk for"
  :on_the_day         | false => "It takes"
  :on_the_day         | true  => "Start before dawn to cross the pass. It takes"
}
