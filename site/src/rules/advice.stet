// From a guest's answers to the family's advice. The page shows nothing else as advice.
import time { Date }
import ./answers { Answers }
import ./dates { days_after }
import ./diary { Doubt }
import ./health { WayToHelp }
import ./limits { Limits }
import ./news { News }
import ./outlook { Outlook }
import ./pace { pace_of }
import ./trail
import ./trip { Trip }

// A flight that is further off than this is more likely a slip in the month or the year.
pub const furthest_flight = 90

// There's no way down to give until we know where they are.
pub type Advice =
  | get_help(way_down: WayToHelp?)
  | ask(Question)
  | settle(Doubt)
  | arrived
  | plan(Outlook)

pub type Question =
  | health
  | tonight
  | earlier_nights
  | flight
  | flight_gone
  | flight_too_far
  | limits
  | news

// The limits and the news are each none if what was saved can't be read.
pub fn advise(answers: Answers, limits: Limits?, news: News?, today: Date) -> Advice {
  // Whoever is ill is sent to help and gets no plan, whatever else they have said.
  claim (result is :get_help(_)) == answers.health.is_ill()
  claim if result is :get_help(none) { answers.diary.place_on(today) is none }
  claim if result is :get_help(some(WayToHelp { walk, .. })) {
    answers.diary.place_on(today) == walk.from
      and walk.to.has_health_post
      and every i in 1..walk.path.size { walk.path[i].height < walk.path[i - 1].height }
  }

  // Nobody in an emergency is left above 3,000 m without a way to somewhere lower.
  claim if result is :get_help(some(WayToHelp { walk, .. })) and answers.health.is_emergency() {
    walk.from.height <= 3000 or walk.to.height < walk.from.height
  }

  // A plan is for someone who felt well today, and is made from their answers, these limits and
  // this news.
  claim if result is :plan(outlook) {
    answers.health.is_well_on(today)
      and outlook.trip.today == today
      and answers.flight == outlook.flight
      and outlook.trip.beds == answers.diary.beds(today)
      and outlook.trip.pace == pace_of(answers.diary.timings(today))
      and limits == outlook.trip.limits
      and news == outlook.trip.news
  }

  // Whoever is well is asked about a night that's in doubt, and given no advice until there's none.
  spec is_settled = every date: Date { answers.diary.doubt_on(date) is none }
  claim (result is :settle(_)) == (answers.health.is_well_on(today) and not is_settled)
  claim if result is :settle(doubt) { answers.diary.doubt_on(doubt.date) == doubt }

  // No plan counts a night in a bed other than the one where they last said that they were.
  claim if result is :plan(outlook) {
    every i, bed in outlook.trip.beds {
      answers.diary.place_on(days_after(today, i + 1 - outlook.trip.beds.size)) == bed
    }
  }

  // There is a plan just when they're well and on the trail, have told us enough, and we know the
  // limits and the news.
  spec has_told_enough = is_settled
    and answers.diary.lodge_on(today) != trail.airstrip
    and diary.goes_back_far_enough(answers.diary.beds(today))
    and answers.flight is some(date)
    and 1 <= date.day_number() - today.day_number() <= furthest_flight
  claim (result is :plan(_))
    == (answers.health.is_well_on(today)
      and has_told_enough
      and limits is not none
      and news is not none)

  // Nobody else is told that the airstrip is just outside.
  claim (result is :arrived)
    == (answers.health.is_well_on(today)
      and is_settled
      and answers.diary.lodge_on(today) == trail.airstrip)

  here = answers.diary.place_on(today)
  if answers.health.is_ill() {
    return :get_help(here.map(place => answers.health.way_to_help(place)))
  }

  if not answers.health.is_well_on(today) { return :ask(:health) }
  if answers.diary.next_doubt() is some(doubt) { return :settle(doubt) }

  tonight = answers.diary.lodge_on(today)
  if tonight is none { return :ask(:tonight) }
  if tonight == trail.airstrip { return :arrived }

  if not diary.goes_back_far_enough(answers.diary.beds(today)) { return :ask(:earlier_nights) }

  flight = answers.flight else return :ask(:flight)
  if flight <= today { return :ask(:flight_gone) }
  if flight > days_after(today, furthest_flight) { return :ask(:flight_too_far) }

  chosen = limits else return :ask(:limits)
  heard = news else return :ask(:news)
  :plan(Outlook.of(Trip.of(answers.diary, today, chosen, heard), flight))
}

// Someone who is ill is told the same with any news, even if it can't be read, as with none.
pub proof fn news_never_changes_help(answers: Answers, limits: Limits?, news: News?, today: Date) {
  require answers.health.is_ill()
  claim if advise(answers, limits, news, today) returns with_news {
    if advise(answers, limits, News(), today) returns without { with_news == without }
  }
}
