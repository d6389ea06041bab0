// What is kept of an evening's plan, and what is said of it the next day.
import time { Date }
import ./advice { Answers, Outlook, advise }
import ./diary { Advised, Diary, days_after }
import ./itinerary { Day }
import ./limits { Limits }
import ./news { News }
import ./walks { Walk }

// The first day on the advised way. There's none if no way fits.
fn first_day(outlook: Outlook) -> Advised? {
  claim (result is none) == (outlook.verdict() is :move_flight | :find_a_pony)
  claim if outlook.prospect(outlook.advised_way()) is :fits(plan, _) {
    match result {
      some(:walk(to, minutes)) => plan.days[0].kind == :walking
        and plan.days[0].walk.to == to
        and plan.days[0].minutes == minutes
      some(:rest) => plan.days[0].kind == :rest
      some(:wait) => plan.days[0].kind == :wait
      none => false
    }
  }

  day = try outlook.prospect(outlook.advised_way()).itinerary()?.tomorrow()
  match day.kind {
    :walking => some(:walk(day.walk.to, day.minutes))
    :rest => some(:rest)
    :wait => some(:wait)
    :in_hand | :spare => panic("no plan starts at the airstrip")
  }
}

// Keeps a verdict's advice with the night on which it was given. Another tab may have been given
// other answers a moment ago, and then the advice isn't for them.
pub fn keep_advice(edit diary: Diary, flight: Date?, outlook: Outlook) {
  spec is_theirs =
    (old diary).beds(outlook.trip.today) == outlook.trip.beds and flight == outlook.trip.flight

  claim if is_theirs {
    diary.advised_after(outlook.trip.today) == first_day(outlook)
  } else {
    identical(diary, old diary)
  }

  claim every other: Date {
    other == outlook.trip.today or diary.advised_after(other) == (old diary).advised_after(other)
  }

  claim diary.has_answers_of(old diary)

  trip = outlook.trip
  if diary.beds(trip.today) != trip.beds or flight != trip.flight { return }
  diary.set_advised(trip.today, first_day(outlook))
}

// What was advised last evening for today, for as long as the page asks for tonight's lodge.
pub fn day_to_repeat(answers: Answers, today: Date) -> Day? {
  spec last_night = days_after(today, -1)
  spec advised = answers.diary.advised_after(last_night)

  // It's for today, starts from last night's bed, and says what was kept with that night.
  claim if result is some(day) {
    day.date == today and answers.diary.lodge_on(last_night) == day.walk.from and match advised {
      some(:walk(to, minutes)) =>
        day.kind == :walking and day.walk.to == to and day.minutes == minutes
      some(:rest) => day.kind == :rest and day.walk.to == day.walk.from
      some(:wait) => day.kind == :wait and day.walk.to == day.walk.from
      none => false
    }
  }

  if not answers.health.is_well_on(today) or answers.diary.next_doubt() is not none { return none }
  if answers.diary.lodge_on(today) is not none { return none }

  yesterday = days_after(today, -1)
  from = try answers.diary.lodge_on(yesterday)
  match try answers.diary.advised_after(yesterday) {
    :walk(to, minutes) => Day {
      date: today,
      kind: :walking,
      walk: try walks.between(from, to),
      minutes,
    }
    :rest => Day { date: today, kind: :rest, walk: Walk.staying_at(from), minutes: 0 }
    :wait => Day { date: today, kind: :wait, walk: Walk.staying_at(from), minutes: 0 }
  }
}

// There's only a reminder beside that question. So nobody who is ill is reminded to go higher, and
// nor is anyone who hasn't said today how they are.
pub proof fn only_where_tonight_is_asked(
  answers: Answers,
  limits: Limits?,
  news: News?,
  today: Date,
) {
  require day_to_repeat(answers, today) is not none
  claim answers.health.is_well_on(today) and not answers.health.is_ill()
  claim if advise(answers, limits, news, today) returns said { said == :ask(:tonight) }
}
