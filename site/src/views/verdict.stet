// The family's answer, in a headline and a few sentences.
import ../rules/advice { Outlook, Question, Verdict, furthest_flight }
import ../rules/itinerary { Day }
import ../rules/limits { thin_air }
import ../rules/search { Prospect }
import ../rules/trail { fork }
import ../rules/trip { Trip }
import ./words { day_name, days, duration, metres }

table request(question: Question) -> (Text, Text) {
  :health         => ("First, how is everyone?", "Answer question 1. We ask it every day, and whenever this page is opened, before we say a word about the pass.")
  :tonight        => ("Where are you sleeping tonight?", "Choose your lodge from the list or on the mountain.")
  :earlier_nights => ("And the night before that?", "We need it to know whether you're due a rest.")
  :flight         => ("When is your flight out?", "We count back from it, and keep one day spare.")
  :flight_gone    => ("That flight has already left.", "Choose a date after today.")
  :flight_too_far => ("Is that the right date?", "We plan up to {furthest_flight} days ahead.")
  :limits         => ("What are the family's limits?", "The saved limits couldn't be read. Set them again under the questions, or choose our usual ones there.")
  :news           => ("Is there news from the trail?", "The saved news couldn't be read. Add the notices again under the questions, or confirm there that there's none.")
}

pub view Request(question: Question) {
  (headline, detail) = request(question)

  <p class="eyebrow">"The family asks"</p>
  <h2>{headline}</h2>
  <p>{detail}</p>
}

pub view Arrived() {
  <p class="eyebrow">"The end of the trail"</p>
  <h2>"Stay where you are."</h2>
  <p>"The airstrip is just outside. Have another cup of tea."</p>
}

table summary(verdict: Verdict) -> Str {
  :go_on       => "The pass fits"
  :head_back   => "The pass fits"
  :rest        => "The pass fits, after a rest"
  :wait        => "The pass fits, after a wait"
  :lower_loop  => "The pass doesn't fit"
  :walk_down   => "The pass is behind you"
  :move_flight => "There isn't time"
  :find_a_pony => "The days are too long for you"
}

pub view Answer(outlook: Outlook) {
  verdict = outlook.verdict()
  tomorrow = outlook.prospect(outlook.advised_way()).itinerary()?.tomorrow()

  <p class="eyebrow {verdict.name}">{summary(verdict)}</p>
  <h2>{headline(verdict, tomorrow?.walk.to.title else "")}</h2>
  if tomorrow is some(day) {
    if describe_today(outlook.trip, day) is some(words) { <p class="today">{words}</p> }
    <p class="tomorrow">{describe_tomorrow(outlook.trip, day)}</p>
  }
  <p class="reason">
    if outlook.is_over_pass() {
      {describe_prospect("The walk down", outlook.trip, outlook.pass)}
    } else {
      {describe_prospect("The pass", outlook.trip, outlook.pass)}
      if tomorrow is none {
        " " {describe_prospect("The lower loop", outlook.trip, outlook.lower)}
      } else if verdict == :head_back and outlook.lower is :fits(_, needed) {
        " Or finish the lower loop, which needs at least {days(needed)} with the spare one."
      }
    }
  </p>
}

table headline(verdict: Verdict, next_lodge: Str) -> Text {
  :go_on       | _ => "Go on to {next_lodge}."
  :head_back   | _ => "For the pass, head back toward {fork.title}."
  :rest        | _ => "Rest here at {next_lodge}."
  :wait        | _ => "Wait here at {next_lodge}."
  :lower_loop  | _ => "Take the lower loop."
  :walk_down   | _ => "Walk down to {next_lodge}."
  :move_flight | _ => "Move your flight."
  :find_a_pony | _ => "Ask us about a pony."
}

// After midnight, a guest may give the bed that they're in as tonight's, and take "tomorrow" for
// the coming morning. That would skip a rest, so the dates are spelled out, unless they're going
// down.
fn describe_today(trip: Trip, tomorrow: Day) -> Text? {
  if not trip.is_resting_today() { return none }

  today = "Today, {day_name(trip.today)}, counts as a rest day"
  if tomorrow.walk.is_stay() { return "{today}, and {day_name(tomorrow.date)} is another." }
  if tomorrow.walk.stays_within(trip.tonight().height) { return none }
  "{today}, so don't set off before {day_name(tomorrow.date)}."
}

fn describe_tomorrow(trip: Trip, day: Day) -> Text {
  walk = day.walk
  if walk.is_stay() { return reason_to_rest(trip) }

  crossing = if walk.crosses_pass() { "start before dawn to cross the pass. You " } else { "" }
  direction = if walk.gain() > 0 { "higher" } else { "lower" }
  "Tomorrow you {crossing}walk for {duration(day.minutes)} and sleep at {walk.to.title}, "
    + "{metres(walk.gain().abs())} {direction} than tonight."
}

fn reason_to_rest(trip: Trip) -> Text {
  strain = trip.strain()
  if strain.owed > 0 {
    "You came up by more than {metres(trip.limits.nightly_gain)} in a night, "
      + "so give your body {days(strain.owed)} to catch up."
  } else {
    "You've gained {metres(strain.gained)} above {metres(thin_air)} without a rest day, "
      + "and we call for one at {metres(trip.limits.rest_after)}."
  }
}

fn describe_prospect(subject: Str, trip: Trip, prospect: Prospect) -> Text {
  match prospect {
    :fits(_, needed) | :too_long(needed) =>
      "{subject} needs at least {days(needed)} with the spare one, and you have {trip.days_left()}."
    :too_hard(stage) =>
      "{subject} is too much at your pace: {stage.from.title} to {stage.to.title} would take you "
        + "{duration(trip.minutes_for(stage))}, and we allow {trip.hours_allowed(stage)} hours."
    :closed(_) => "{subject} is closed until further notice."
  }
}
