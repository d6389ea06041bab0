// The plans here are given on March 10.
import ./diary { Lodge }
import ./fixtures {
  answers_of, at_phedi, at_seto_gompa, closed, closed_from, due_a_rest, full, march,
}
import ./news { Notice }
import ./trail { Place, Way }

fn outlook_for(answers: Answers, notices: List<Notice> = []) -> Outlook {
  :plan(outlook) = advise(answers, Limits {}, News { notices }, march(10)) else panic("no plan")
  outlook
}

// Their answers once the plan has been given.
fn after_evening(take answers: Answers, notices: List<Notice> = []) -> Answers {
  outlook = outlook_for(answers, notices)
  keep_advice(edit answers.diary, answers.flight, outlook)
  answers
}

fn kept(answers: Answers) -> Advised? { answers.diary.advised_after(march(10)) }

test "the first day on the advised way is kept with the night" {
  expect kept(after_evening(answers_of(at_seto_gompa, march(24)))) == :walk(:bhojpatra, 150)
  expect kept(after_evening(answers_of(at_seto_gompa, march(17)))) == :walk(:dobhan, 165)
  expect kept(after_evening(answers_of(due_a_rest, march(24)))) == :rest
  expect kept(after_evening(answers_of(at_phedi, march(24)), [closed(11, 12)])) == :wait
}

test "a later verdict that has no plan takes the earlier advice away" {
  var answers = after_evening(answers_of(at_seto_gompa, march(24)))
  answers.flight = march(14)
  expect kept(after_evening(answers)) is none
}

test "advice isn't kept with answers that it wasn't made from" {
  outlook = outlook_for(answers_of(at_seto_gompa, march(24)))
  for others in [
    Answers {},
    answers_of(at_seto_gompa, march(17)),
    answers_of([:okharbot, :seto_gompa], march(24)),
  ] {
    var diary = copy others.diary
    keep_advice(edit diary, others.flight, outlook)
    expect diary == others.diary
  }
}

test "the advice goes if that night's lodge is changed, but not if it's given again" {
  var answers = after_evening(answers_of(at_seto_gompa, march(24)))
  answers.diary.set_lodge(march(10), :seto_gompa)
  answers.diary.set_lodge(march(11), :bhojpatra)
  expect kept(answers) == :walk(:bhojpatra, 150)
  answers.diary.set_lodge(march(10), :sallaghari)
  expect kept(answers) is none
}

fn on_morning(take answers: Answers, date: Date) -> Day? {
  answers.health.report_well(date)
  day_to_repeat(answers, date)
}

type SomeFlight = Int where 11 <= it <= 31
type SomeMinutes = Int where 60 <= it <= 600

test "the morning's day is the evening's first, has no snag, and is for no other date" (
  nights: [Lodge; 2],
  flight: SomeFlight,
  minutes: SomeMinutes?,
  limits: Limits,
  is_closed: Bool,
) {
  var answers = answers_of([:dobhan, nights[0], nights[1]], march(flight))
  if minutes is some(time) { answers.diary.set_minutes(march(10), time) }
  notices: List<Notice> = if is_closed { [closed(11, 14)] } else { [] }
  :plan(outlook) = advise(answers, limits, News { notices }, march(10)) else return
  keep_advice(edit answers.diary, answers.flight, outlook)

  planned = outlook.prospect(outlook.advised_way()).itinerary()?.tomorrow()
  expect on_morning(answers, march(11)) == planned
  if planned is some(day) {
    expect snag_in(day, answers.diary, limits, News { notices }) is none
  }

  for other in [9, 10, 12] { expect on_morning(answers, march(other)) is none }
}

// Only a walk's ends are kept. Nobody is planned for more than 11 hours, at 80% of our times.
test "each walk that a plan could hold is found again from its ends" {
  for from in Place.all.filter(place => place.is_lodge()) {
    for walk in Way.all.flat_map(way => walks.ahead(from, way)) {
      if walk.family_minutes * 80 <= 11 * 60 * 100 { expect walks.between(from, walk.to) == walk }
    }
  }
}

// The snag in a walk on March 11, from the last of these beds.
fn snag_for(beds: [Place], to: Place, notices: List<Notice>, minutes: Int = 0) -> Snag? {
  var diary = answers_of(beds, march(31)).diary
  if minutes > 0 { diary.set_minutes(march(10), minutes) }
  walk = walks.between(beds[beds.size - 1], to) else panic("no walk")
  day = Day { date: march(11), kind: :walking, walk, minutes: walk.family_minutes }
  snag_in(day, diary, Limits {}, News { notices })
}

test "only news that bars the walk itself is a snag" {
  expect snag_for(at_phedi, :chiso_pani, [closed(11, 11)]) == :news
  expect snag_for(at_phedi, :chiso_pani, [full(:chiso_pani, 11, 11)]) == :news
  harmless: List<Notice> = [closed_from(12), full(:high_camp, 11, 11), full(:chiso_pani, 12, 12)]
  expect snag_for(at_phedi, :chiso_pani, harmless) is none
  expect snag_for(at_seto_gompa, :bhojpatra, [closed_from(11)]) is none
}

test "the walk up to High Camp is only repeated if they can be over before the pass closes" {
  rested = at_phedi + [:phedi]
  expect snag_for(rested, :high_camp, [closed(11, 11)]) is none
  expect snag_for(rested, :high_camp, [closed(12, 12)]) == :news
  expect snag_for(rested, :high_camp, [closed_from(13)]) is none
  expect snag_for(rested, :high_camp, [full(:chiso_pani, 12, 14), closed(15, 15)]) == :news
  expect snag_for(rested, :high_camp, [full(:chiso_pani, 12, 14), closed(16, 16)]) is none

  // These guests are due a rest when they get there.
  expect snag_for(at_phedi, :high_camp, [closed(13, 13)]) == :news
  expect snag_for(at_phedi, :high_camp, [closed(14, 14)]) is none
  expect snag_for(at_phedi, :high_camp, [], minutes: 600) is none
}

test "a rest that turns out to be due, a slower pace and a missing night are snags" {
  expect snag_for(due_a_rest, :nilo_tal, []) == :limits
  expect snag_for(at_phedi, :chiso_pani, [], minutes: 345) == :limits
  expect snag_for([:seto_gompa], :bhojpatra, []) == :unchecked
}
