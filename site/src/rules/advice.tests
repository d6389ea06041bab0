import ./fixtures { answers_of, due_a_rest, full, march }
import ./outlook { Verdict }
import ./trail { Place }

fn advice_for(beds: [Place], flight: Date?) -> Advice {
  advise(answers_of(beds, flight), Limits {}, News(), march(10))
}

fn verdict_of(advice: Advice) -> Verdict? {
  :plan(outlook) = advice else return none
  outlook.verdict()
}

test "the verdict follows the days that are left" {
  expect verdict_of(advice_for(due_a_rest, march(18))) == :rest
  expect verdict_of(advice_for(due_a_rest, march(17))) == :lower_loop
  expect verdict_of(advice_for(due_a_rest, march(15))) == :lower_loop
  expect verdict_of(advice_for(due_a_rest, march(14))) == :move_flight
  expect verdict_of(advice_for(due_a_rest, march(11))) == :move_flight
  expect verdict_of(advice_for(due_a_rest + [:nak_kharka], march(17))) == :go_on
}

test "beyond the pass, all that's left is to walk down" {
  beds: List<Place> = [:nilo_tal, :phedi, :phedi, :chiso_pani]
  expect verdict_of(advice_for(beds, march(14))) == :walk_down
  expect verdict_of(advice_for(beds, march(13))) == :move_flight
  expect advice_for([:hawa_tar], march(11)) == :arrived
}

test "someone who can't reach the next lodge in a day gets no itinerary" {
  var answers = answers_of([:okharbot, :dobhan], march(30))
  answers.diary.set_minutes(march(10), 600)
  expect verdict_of(advise(answers, Limits {}, News(), march(10))) == :find_a_pony
}

test "each answer that's missing or can't be right is asked for" {
  expect advise(Answers {}, Limits {}, News(), march(10)) == :ask(:health)
  expect advice_for([], march(20)) == :ask(:tonight)
  expect advice_for([:seto_gompa, :bhojpatra], march(20)) == :ask(:earlier_nights)
  expect advice_for([:dobhan], none) == :ask(:flight)
  expect advice_for([:dobhan], march(10)) == :ask(:flight_gone)
  expect advice_for([:dobhan], Date.of(9999, 12, 31)) == :ask(:flight_too_far)
  expect advice_for([:dobhan], days_after(march(10), 91)) == :ask(:flight_too_far)
  expect verdict_of(advice_for([:dobhan], days_after(march(10), 90))) == :go_on
}

test "a doubt about any night stops the advice, even at the airstrip or with the clock put back" {
  for tonight in [Place.dobhan, Place.hawa_tar] {
    for days in [-400, -1, 0, 1] {
      var answers = answers_of([tonight], march(30))
      date = days_after(march(10), days)
      answers.diary.set_lodge(date, tonight)
      answers.diary.set_place(date, :marpo)
      expect advise(answers, Limits {}, News(), march(10))
        == :settle(Doubt { date, lodge: tonight, place: :marpo })
    }
  }
}

test "feeling well yesterday doesn't count today, but feeling ill does" {
  var answers = answers_of([:dobhan], march(30))
  expect advise(answers, Limits {}, News(), march(11)) == :ask(:health)
  answers.health.report_ill()
  answers.health.report_well(march(11))

  // Yesterday's lodge says nothing about which way is down from today's.
  expect advise(answers, Limits {}, News(), march(11)) == :get_help(none)
}

test "news that can't be read stops a plan, but not the way to help or the end of the trail" {
  var answers = answers_of([:dobhan, :nak_kharka], march(30))
  expect advise(answers, Limits {}, none, march(10)) == :ask(:news)
  expect advise(answers_of([:hawa_tar], none), Limits {}, none, march(10)) == :arrived

  answers.health.report_ill()
  for heard in [none, some(News { notices: [full(:seto_gompa, 10, 12)] })] {
    expect advise(answers, Limits {}, heard, march(10)) is :get_help(some(way))
      and way.walk.path == [:nak_kharka, :bhojpatra, :seto_gompa]
  }
}
