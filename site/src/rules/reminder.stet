// What is kept of an evening's plan, and what is said of it the next day.
import time { Date }
import ./advice { advise }
import ./answers { Answers }
import ./dates { days_after }
import ./diary { Advised, Diary, goes_back_far_enough }
import ./itinerary { Day, heeds_news }
import ./limits { Limits, day_climb, early_start_hours }
import ./news { News }
import ./outlook { Outlook }
import ./pace { pace_of }
import ./rest { is_rest_due }
import ./trail { last_before_pass }
import ./trip { Trip }
import ./walks { Walk }

// The first day on the advised way. There's none if no way fits.
fn first_day(outlook: Outlook) -> Advised? {
  claim (result is none) == (outlook.verdict() is :move_flight | :find_a_pony)
  claim if outlook.prospect(outlook.advised_way()) is :fits(plan, _) {
    match result {
      some(:walk(to, minutes)) => plan.days[0].kind == :walking
        and plan.days[0].walk.to == to
        and plan.days[0].minutes == minutes
      some(:rest) => plan.days[0].kind == :rest
      some(:wait) => plan.days[0].kind == :wait
      none => false
    }
  }

  day = try outlook.prospect(outlook.advised_way()).itinerary()?.tomorrow()
  match day.kind {
    :walking => some(:walk(day.walk.to, day.minutes))
    :rest => some(:rest)
    :wait => some(:wait)
    :in_hand | :spare => panic("no plan starts at the airstrip")
  }
}

// Keeps a verdict's advice with the night on which it was given. Another tab may have been given
// other answers a moment ago, and then the advice isn't for them.
pub fn keep_advice(edit diary: Diary, flight: Date?, outlook: Outlook) {
  spec is_theirs =
    (old diary).beds(outlook.trip.today) == outlook.trip.beds and flight == outlook.flight

  claim if is_theirs {
    diary.advised_after(outlook.trip.today) == first_day(outlook)
  } else {
    identical(diary, old diary)
  }

  claim every other: Date {
    other == outlook.trip.today or diary.advised_after(other) == (old diary).advised_after(other)
  }

  claim diary.has_answers_of(old diary)

  trip = outlook.trip
  if diary.beds(trip.today) != trip.beds or flight != outlook.flight { return }
  diary.set_advised(trip.today, first_day(outlook))
}

// What was advised last evening for today, for as long as the page asks for tonight's lodge.
pub fn day_to_repeat(answers: Answers, today: Date) -> Day? {
  spec last_night = days_after(today, -1)
  spec advised = answers.diary.advised_after(last_night)

  // It's for today, starts from last night's bed, and says what was kept with that night.
  claim if result is some(day) {
    day.date == today and answers.diary.lodge_on(last_night) == day.walk.from and match advised {
      some(:walk(to, minutes)) =>
        day.kind == :walking and day.walk.to == to and day.minutes == minutes
      some(:rest) => day.kind == :rest and day.walk.to == day.walk.from
      some(:wait) => day.kind == :wait and day.walk.to == day.walk.from
      none => false
    }
  }

  // A walk is kept by its ends, so it has to be found again. Nothing else withholds a reminder.
  spec is_asked = answers.health.is_well_on(today)
    and answers.diary.lodge_on(today) is none
    and every date: Date { answers.diary.doubt_on(date) is none }
  claim if is_asked and advised is some(:rest | :wait) { result is not none }
  claim if is_asked
      and advised is some(:walk(to, _))
      and answers.diary.lodge_on(last_night) is some(from) {
    (result is none) == (walks.between(from, to) is none)
  }

  if not answers.health.is_well_on(today) or answers.diary.next_doubt() is not none { return none }
  if answers.diary.lodge_on(today) is not none { return none }

  yesterday = days_after(today, -1)
  from = try answers.diary.lodge_on(yesterday)
  match try answers.diary.advised_after(yesterday) {
    :walk(to, minutes) => Day {
      date: today,
      kind: :walking,
      walk: try walks.between(from, to),
      minutes,
    }
    :rest => Day { date: today, kind: :rest, walk: Walk.staying_at(from), minutes: 0 }
    :wait => Day { date: today, kind: :wait, walk: Walk.staying_at(from), minutes: 0 }
  }
}

// There's only a reminder beside that question. So nobody who is ill is reminded to go higher, and
// nor is anyone who hasn't said today how they are.
pub proof fn only_where_tonight_is_asked(
  answers: Answers,
  limits: Limits?,
  news: News?,
  today: Date,
) {
  require day_to_repeat(answers, today) is not none
  claim answers.health.is_well_on(today) and not answers.health.is_ill()
  claim if advise(answers, limits, news, today) returns said { said == :ask(:tonight) }
}

// Why last evening's walk mustn't simply be repeated.
pub type Snag = news | limits | unchecked

// The news, the limits and the guest's earlier nights and times may all have changed overnight.
pub fn snag_in(day: Day, diary: Diary, limits: Limits?, news: News?) -> Snag? {
  spec walk = day.walk
  spec beds = diary.beds(days_after(day.date, -1))
  spec pace = pace_of(diary.timings(days_after(day.date, -1)))
  spec extra_hours = if walk.path.has(:lungta_la) { early_start_hours } else { 0 }

  // Staying in bed breaks no rule, and a walk is only repeated if it still keeps them all.
  claim if walk.from == walk.to { result is none }
  claim if result is none and walk.from != walk.to {
    news is some(heard)
      and heeds_news(heard, [], day)
      and limits is some(chosen)
      and goes_back_far_enough(beds)
      and beds.last() == walk.from
      and walk.to.height - walk.from.height <= chosen.nightly_gain
      and (not is_rest_due(beds, chosen)
        or walk.path.all(place => place.height <= walk.from.height))
      and walk.path.all(place => place.height <= walk.from.height + day_climb)
      and walk.family_minutes * pace <= 6000 * (chosen.day_hours + extra_hours)
  }

  if day.walk.is_stay() { return none }

  // The walk is judged as it would have been last evening, had we known what we know now.
  eve = days_after(day.date, -1)
  (some(chosen), some(heard)) = (limits, news) else return some(:unchecked)
  if not goes_back_far_enough(diary.beds(eve)) { return some(:unchecked) }

  trip = Trip.of(diary, eve, chosen, heard)
  if not trip.is_open(day.walk, day.date, :not_set_off) { return some(:news) }
  if not trip.allows(day.walk, trip.strain()) { return some(:limits) }
  if day.walk.to == last_before_pass and would_sit_out_closure(trip) { return some(:news) }
  none
}

// Whether a rest or a full lodge would keep someone who goes up to High Camp tomorrow there until
// the pass closes. Whoever is too slow to cross at all would be sent down, and not kept there.
fn would_sit_out_closure(trip: Trip) -> Bool {
  onward = walks.ahead(last_before_pass, :over_pass).filter(walk => trip.objection_to(walk) is none)
  if onward.is_empty() { return false }

  var strain = trip.strain(), date = days_after(trip.today, 1)
  loop {
    (strain, date) = (strain.after(last_before_pass, trip.limits), days_after(date, 1))
    if trip.news.bars(trail.pass, date) { return true }
    if onward.any(walk => trip.allows(walk, strain) and trip.is_open(walk, date, :set_off)) {
      return false
    }
  }
}
