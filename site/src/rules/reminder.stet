// What is kept of an evening's plan, and what is said of it the next day.
import time { Date }
import ./advice { Outlook }
import ./diary { Advised, Diary }

// The first day on the advised way. There's none if no way fits.
fn first_day(outlook: Outlook) -> Advised? {
  claim (result is none) == (outlook.verdict() is :move_flight | :find_a_pony)
  claim if outlook.prospect(outlook.advised_way()) is :fits(plan, _) {
    match result {
      some(:walk(to, minutes)) => plan.days[0].kind == :walking
        and plan.days[0].walk.to == to
        and plan.days[0].minutes == minutes
      some(:rest) => plan.days[0].kind == :rest
      some(:wait) => plan.days[0].kind == :wait
      none => false
    }
  }

  day = try outlook.prospect(outlook.advised_way()).itinerary()?.tomorrow()
  match day.kind {
    :walking => some(:walk(day.walk.to, day.minutes))
    :rest => some(:rest)
    :wait => some(:wait)
    :in_hand | :spare => panic("no plan starts at the airstrip")
  }
}

// Keeps a verdict's advice with the night on which it was given. Another tab may have been given
// other answers a moment ago, and then the advice isn't for them.
pub fn keep_advice(edit diary: Diary, flight: Date?, outlook: Outlook) {
  spec is_theirs =
    (old diary).beds(outlook.trip.today) == outlook.trip.beds and flight == outlook.trip.flight

  claim if is_theirs {
    diary.advised_after(outlook.trip.today) == first_day(outlook)
  } else {
    identical(diary, old diary)
  }

  claim every other: Date {
    other == outlook.trip.today or diary.advised_after(other) == (old diary).advised_after(other)
  }

  claim diary.has_answers_of(old diary)

  trip = outlook.trip
  if diary.beds(trip.today) != trip.beds or flight != trip.flight { return }
  diary.set_advised(trip.today, first_day(outlook))
}
