// The family's answer, in a headline and a few sentences.
import time { Date }
import ../rules/advice { Question, furthest_flight }
import ../rules/itinerary { Day, Itinerary }
import ../rules/limits { thin_air }
import ../rules/outlook { Outlook, Verdict }
import ../rules/search
import ../rules/trail { Way, fork }
import ../rules/trip { Trip }
import ./walk_words { describe_walk }
import ./words { day_name, days, duration, metres }

table request(question: Question) -> (Text, Text) {
  :health         => ("First, how is everyone?", "Answer question 1. We ask it every day, and whenever this page is opened, before we say a word about the pass.")
  :tonight        => ("Where are you sleeping tonight?", "Choose your lodge from the list or on the mountain.")
  :earlier_nights => ("And the night before that?", "We need it to know whether you're due a rest.")
  :flight         => ("When is your flight out?", "We count back from it, and keep one day spare.")
  :flight_gone    => ("That flight has already left.", "Choose a date after today.")
  :flight_too_far => ("Is that the right date?", "We plan up to {furthest_flight} days ahead.")
  :limits         => ("What are the family's limits?", "The saved limits couldn't be read. Set them again under the questions, or choose our usual ones there.")
  :news           => ("Is there news from the trail?", "The saved news couldn't be read. Add the notices again under the questions, or confirm there that there's none.")
}

pub view Request(question: Question) {
  (headline, detail) = request(question)

  <p class="eyebrow">"The family asks"</p>
  <h2>{headline}</h2>
  <p>{detail}</p>
}

pub view Arrived() {
  <p class="eyebrow">"The end of the trail"</p>
  <h2>"Stay where you are."</h2>
  <p>"The airstrip is just outside. Have another cup of tea."</p>
}

table summary(verdict: Verdict, is_beyond_pass: Bool) -> Str {
  :go_on       | _     => "The pass fits"
  :head_back   | _     => "The pass fits"
  :rest        | _     => "The pass fits, after a rest"
  :wait        | false => "The pass fits, after a wait"
  :wait        | true  => "The pass is behind you"
  :lower_loop  | _     => "The pass doesn't fit"
  :walk_down   | _     => "The pass is behind you"
  :move_flight | _     => "There isn't time"
  :find_a_pony | _     => "The days are too long for you"
}

pub view Answer(outlook: Outlook) {
  verdict = outlook.verdict()
  plan = outlook.prospect(outlook.advised_way()).itinerary()
  is_leaving_loop = verdict is :head_back | :wait and outlook.trip.tonight().stretch == :foothills

  <p class="eyebrow {verdict.name}">{summary(verdict, outlook.is_beyond_pass())}</p>
  <h2>{headline_for(verdict, plan?.tomorrow().walk.to.title else "")}</h2>
  if plan is some(itinerary) {
    if describe_today(outlook.trip, itinerary.tomorrow()) is some(words) {
      <p class="today">{words}</p>
    }
    <p class="tomorrow">{describe_tomorrow(itinerary)}</p>
  }
  <p class="reason">
    if outlook.is_beyond_pass() {
      {describe_prospect("The walk down", outlook, :over_pass)}
    } else {
      {describe_prospect("The pass", outlook, :over_pass)}
      if plan is none {
        " " {describe_prospect("The lower loop", outlook, :lower_loop)}
      } else if is_leaving_loop and outlook.lower is :fits(_, needed) {
        " Or finish the lower loop, which needs {least_days(outlook.trip, :lower_loop, needed)}."
      }
    }
  </p>
}

table headline_for(verdict: Verdict, next_lodge: Str) -> Text {
  :go_on       | _ => "Go on to {next_lodge}."
  :head_back   | _ => "For the pass, head back toward {fork.title}."
  :rest        | _ => "Rest here at {next_lodge}."
  :wait        | _ => "Wait here at {next_lodge}."
  :lower_loop  | _ => "Take the lower loop."
  :walk_down   | _ => "Walk down to {next_lodge}."
  :move_flight | _ => "Move your flight."
  :find_a_pony | _ => "Ask us about a pony."
}

// After midnight, a guest may give the bed that they're in as tonight's, and take "tomorrow" for
// the coming morning. Wherever that would do harm, the dates are spelled out. Advice to wait has a
// date of its own.
fn describe_today(trip: Trip, tomorrow: Day) -> Text? {
  if not trip.is_resting_today() or tomorrow.kind == :wait { return none }

  goes_down = not tomorrow.walk.is_stay() and tomorrow.walk.stays_within(trip.tonight().height)
  if goes_down { warn_of_full_lodge(trip, tomorrow) } else { warn_of_rest_day(trip, tomorrow) }
}

// Resting or climbing a day early would skip a rest.
fn warn_of_rest_day(trip: Trip, tomorrow: Day) -> Text {
  today = "Today, {day_name(trip.today)}, counts as a rest day"
  if tomorrow.walk.is_stay() { return "{today}, and {day_name(tomorrow.date)} is another." }
  "{today}, {not_before(tomorrow)}."
}

// Going down a day early only does harm if there's no bed there yet.
fn warn_of_full_lodge(trip: Trip, tomorrow: Day) -> Text? {
  lodge = tomorrow.walk.to
  if not trip.news.bars(lodge, trip.today) { return none }
  "{lodge.title} is full tonight, {day_name(trip.today)}, {not_before(tomorrow)}."
}

fn not_before(day: Day) -> Text { "so don't set off before {day_name(day.date)}" }

fn describe_tomorrow(itinerary: Itinerary) -> Text {
  day = itinerary.tomorrow()
  if day.kind == :wait { return reason_to_wait(itinerary) }
  if day.walk.is_stay() { return reason_to_rest(itinerary.trip) }
  describe_walk(day, :the_evening_before)
}

fn reason_to_wait(itinerary: Itinerary) -> Text {
  onward = itinerary.days.first_where(day => day.kind == :walking) else panic("a wait never ends")
  "Because of the trail news, you wait at {onward.walk.from.title} tomorrow, "
    + "and set off on {day_name(onward.date)}."
}

fn reason_to_rest(trip: Trip) -> Text {
  strain = trip.strain()
  if strain.owed > 0 {
    "You came up by more than {metres(trip.limits.nightly_gain)} in a night, "
      + "so give your body {days(strain.owed)} to catch up."
  } else {
    "You've gained {metres(strain.gained)} above {metres(thin_air)} without a rest day, "
      + "and we call for one at {metres(trip.limits.rest_after)}."
  }
}

fn describe_prospect(subject: Str, outlook: Outlook, way: Way) -> Text {
  trip = outlook.trip
  match outlook.prospect(way) {
    :fits(_, needed) | :too_long(needed) => "{subject} needs {least_days(trip, way, needed)}, "
      + "and you have {trip.days_before(outlook.flight)}."
    :too_hard(stage) => {
      words = "{subject} is too much at your pace: {stage.from.title} to {stage.to.title} would "
        + "take you {duration(trip.minutes_for(stage))}, and we allow "
        + "{trip.hours_allowed(stage)} hours."
      from = search.closed_from(trip, way) else return words
      "{words} It's also {closure(from)}."
    }
    :closed(from) if from <= trip.today => "{subject} is closed until further notice."
    :closed(from) => "{subject} is {closure(from)}, and you can't cross it before then."
  }
}

fn closure(from: Date) -> Text { "closed from {day_name(from)} until further notice" }

fn least_days(trip: Trip, way: Way, needed: Int) -> Text {
  quoted = "at least {days(needed)} with the spare one"
  if not trip.news.is_empty()
      and search.days_without_news(trip, way) is some(usual)
      and usual < needed {
    return "{quoted}, or {usual} without the news"
  }

  quoted
}
