// From a guest's answers to the family's advice. The page shows nothing else as advice.
import json { Json }
import time { Date }
import ./dates { days_after }
import ./diary { Diary, Doubt }
import ./health { Health, Symptom }
import ./itinerary { Itinerary }
import ./limits { Limits }
import ./news { News }
import ./pace { pace_of }
import ./rest { is_rest_due }
import ./search { Prospect }
import ./trail { Way }
import ./trip { Trip }
import ./walks { Walk }

// A flight that is further off than this is more likely a slip in the month or the year.
pub const furthest_flight = 90

// The count goes up whenever illness cancels advice. So a copy of the answers, such as Undo or a
// sleeping tab holds, is from before a report if it has another count.
pub data Answers {
  health: Health = Health(),
  diary: Diary = Diary(),
  flight: Date? = none,
  cancellations: Int = 0,
}

pub Answers is Json

spec fn Answers.has_no_advice(self) -> Bool {
  every date: Date { @diary.advised_after(date) is none }
}

// A report of illness cancels all the advice that was given before it. That's done again as it's
// withdrawn, since it may have been saved by an earlier version of the page.
pub fn Answers.change_health(edit self, change: pure fn(edit Health)) {
  claim if old @health.is_ill() or @health.is_ill() {
    @has_no_advice() and @cancellations > old @cancellations
  } else {
    identical(self, Answers { ..old self, health: @health })
  }

  claim @diary.has_answers_of(old @diary) and @flight == old @flight

  was_ill = @health.is_ill()
  change(edit @health)
  if was_ill or @health.is_ill() {
    @diary.forget_advice()
    @cancellations += 1
  }
}

// The change was made from answers that had this count of cancellations. If someone has been
// reported ill since, it can't bring back advice.
pub fn Answers.change_trek(edit self, count_then: Int, change: pure fn(edit Diary, edit Date?)) {
  claim if count_then != @cancellations { @has_no_advice() }
  claim @health == old @health and @cancellations == old @cancellations

  change(edit @diary, edit @flight)
  if count_then != @cancellations { @diary.forget_advice() }
}

// The report of illness that is saved by itself overrules "All well". The answers may have a copy
// of it, and if the two differ, a symptom in either counts.
pub fn Answers.with_report(self, report: Health) -> Answers {
  claim result.health.is_ill() == (report.is_ill() or @health.is_ill())
  claim identical(result, Answers { ..self, health: result.health })
  claim every symptom: Symptom {
    result.health.symptoms().has(symptom)
      == (report.symptoms().has(symptom) or @health.symptoms().has(symptom))
  }

  // Only the answers can say that they're well.
  claim if not report.is_ill() { result.health == @health }

  var health = @health
  health.include(report)
  Answers { ..self, health }
}

// A saved "All well" may be older than a report that couldn't be saved. So it only counts in a page
// where someone has said it since that was opened.
pub fn Answers.in_page(self, has_said_well: Bool) -> Answers {
  claim every date: Date {
    result.health.is_well_on(date) == (has_said_well and @health.is_well_on(date))
  }

  claim if @health.is_ill() { result.health == @health } else { not result.health.is_ill() }
  claim identical(result, Answers { ..self, health: result.health })

  var health = @health
  if not has_said_well { health.ask_again() }
  Answers { ..self, health }
}

pub type Question =
  | health
  | tonight
  | earlier_nights
  | flight
  | flight_gone
  | flight_too_far
  | limits
  | news

// There's no way down to give until we know where they are.
pub type Advice =
  | get_help(way_down: Walk?)
  | ask(Question)
  | settle(Doubt)
  | arrived
  | plan(Outlook)

// The limits and the news are each none if what was saved can't be read.
pub fn advise(answers: Answers, limits: Limits?, news: News?, today: Date) -> Advice {
  // Whoever is ill is sent to help and gets no plan, whatever else they have said.
  claim (result is :get_help(_)) == answers.health.is_ill()
  claim if result is :get_help(none) { answers.diary.place_on(today) is none }
  claim if result is :get_help(some(walk)) {
    answers.diary.place_on(today) == walk.from
      and walk.to.has_health_post
      and every i in 1..walk.path.size { walk.path[i].height < walk.path[i - 1].height }
  }

  // Nobody in an emergency is left above 3,000 m without a way to somewhere lower.
  claim if result is :get_help(some(walk)) and answers.health.is_emergency() {
    walk.from.height <= 3000 or walk.to.height < walk.from.height
  }

  // A plan is for someone who felt well today, and is made from their answers, these limits and
  // this news.
  claim if result is :plan(outlook) {
    answers.health.is_well_on(today)
      and outlook.trip.today == today
      and answers.flight == outlook.trip.flight
      and outlook.trip.beds == answers.diary.beds(today)
      and outlook.trip.pace == pace_of(answers.diary.timings(today))
      and limits == outlook.trip.limits
      and news == outlook.trip.news
  }

  // Whoever is well is asked about a night that's in doubt, and given no advice until there's none.
  spec is_settled = every date: Date { answers.diary.doubt_on(date) is none }
  claim (result is :settle(_)) == (answers.health.is_well_on(today) and not is_settled)
  claim if result is :settle(doubt) { answers.diary.doubt_on(doubt.date) == doubt }

  // No plan counts a night in a bed other than the one where they last said that they were.
  claim if result is :plan(outlook) {
    every i, bed in outlook.trip.beds {
      answers.diary.place_on(days_after(today, i + 1 - outlook.trip.beds.size)) == bed
    }
  }

  // There is a plan just when they're well and on the trail, have told us enough, and we know the
  // limits and the news.
  spec has_told_enough = is_settled
    and answers.diary.lodge_on(today) != trail.airstrip
    and diary.goes_back_far_enough(answers.diary.beds(today))
    and answers.flight is some(date)
    and 1 <= date.day_number() - today.day_number() <= furthest_flight
  claim (result is :plan(_))
    == (answers.health.is_well_on(today)
      and has_told_enough
      and limits is not none
      and news is not none)

  // Nobody else is told that the airstrip is just outside.
  claim (result is :arrived)
    == (answers.health.is_well_on(today)
      and is_settled
      and answers.diary.lodge_on(today) == trail.airstrip)

  here = answers.diary.place_on(today)
  if answers.health.is_ill() {
    return :get_help(here.map(place => health.way_to_help(place, answers.health.is_emergency())))
  }

  if not answers.health.is_well_on(today) { return :ask(:health) }
  if answers.diary.next_doubt() is some(doubt) { return :settle(doubt) }

  tonight = answers.diary.lodge_on(today)
  if tonight is none { return :ask(:tonight) }
  if tonight == trail.airstrip { return :arrived }

  beds = answers.diary.beds(today)
  if not diary.goes_back_far_enough(beds) { return :ask(:earlier_nights) }

  flight = answers.flight else return :ask(:flight)
  if flight <= today { return :ask(:flight_gone) }
  if flight > days_after(today, furthest_flight) { return :ask(:flight_too_far) }

  chosen = limits else return :ask(:limits)
  heard = news else return :ask(:news)
  pace = pace_of(answers.diary.timings(today))
  :plan(Outlook.of(Trip { today, flight, beds, pace, limits: chosen, news: heard }))
}

// Someone who is ill is told the same with any news, even if it can't be read, as with none.
pub proof fn news_never_changes_help(answers: Answers, limits: Limits?, news: News?, today: Date) {
  require answers.health.is_ill()
  claim if advise(answers, limits, news, today) returns with_news {
    if advise(answers, limits, News(), today) returns without { with_news == without }
  }
}

pub type Outlook {
  pub readonly trip: Trip,
  pub readonly pass: Prospect,
  pub readonly lower: Prospect,
}
  claim @trip.tonight() != trail.airstrip
  claim if @pass is :fits(itinerary, _) { itinerary.trip == @trip }
  claim if @lower is :fits(itinerary, _) { itinerary.trip == @trip }
  // A way that is called too long needs more days than are left.
  claim if @pass is :too_long(needed) { needed > @trip.days_left() }
  claim if @lower is :too_long(needed) { needed > @trip.days_left() }
  // Only the pass is called closed, and only if a notice says so until further notice.
  claim if @pass is :closed(from) { @trip.news.closed_from() == from }
  claim @lower is not :closed(_)

fn Outlook.of(trip: Trip) -> Outlook {
  proved require trip.tonight() != trail.airstrip

  Outlook {
    trip,
    pass: search.prospect(trip, :over_pass),
    lower: search.prospect(trip, :lower_loop),
  }
}

pub fn Outlook.prospect(self, way: Way) -> read Prospect {
  if way == :over_pass { @pass } else { @lower }
}

pub fn Outlook.is_over_pass(self) -> Bool { @trip.tonight().stretch == :far_side }

pub type Verdict =
  | go_on
  | head_back
  | rest
  | wait
  | lower_loop
  | walk_down
  | move_flight
  | find_a_pony

pub fn Outlook.verdict(self) -> Verdict {
  claim (result is :go_on | :head_back | :rest | :wait | :walk_down) == (@pass is :fits(_, _))
  claim (result == :lower_loop) == (@pass is not :fits(_, _) and @lower is :fits(_, _))

  spec is_on_loop = @trip.tonight() is :gurans_danda | :mahabhir | :kodobari
  spec is_beyond_pass = @trip.tonight() is :chiso_pani | :marpo | :syaubari
  spec stays = @pass is :fits(plan, _) and plan.days[0].walk.to == @trip.tonight()
  spec has_to_rest = is_rest_due(@trip.beds, @trip.limits) and not is_beyond_pass
  claim (result == :rest) == (stays and has_to_rest)
  claim (result == :wait) == (stays and not has_to_rest)

  spec walks_for_pass = @pass is :fits(plan, _) and plan.days[0].kind == :walking
  claim (result == :head_back) == (walks_for_pass and is_on_loop)
  claim (result == :walk_down) == (walks_for_pass and is_beyond_pass)
  claim (result == :go_on) == (walks_for_pass and not is_on_loop and not is_beyond_pass)

  // A later flight only helps if some way lacks nothing but days.
  spec has_plan = @pass is :fits(_, _) or @lower is :fits(_, _)
  spec lacks_days = @pass is :too_long(_) or @lower is :too_long(_)
  claim (result == :move_flight) == (not has_plan and lacks_days)
  claim (result == :find_a_pony) == (not has_plan and not lacks_days)

  if @pass is :fits(itinerary, _) {
    if itinerary.tomorrow().kind == :rest { return :rest }
    if itinerary.tomorrow().kind == :wait { return :wait }

    // From the lower loop, the only way to the pass is back through the fork.
    if @trip.tonight().stretch == :foothills { return :head_back }
    return if @is_over_pass() { :walk_down } else { :go_on }
  }

  if @lower is :fits(_, _) { return :lower_loop }
  if @pass is :too_long(_) or @lower is :too_long(_) { :move_flight } else { :find_a_pony }
}

// The way that the page shows under its verdict.
pub fn Outlook.advised_way(self) -> Way {
  spec shown = @prospect(result)
  claim match @verdict() {
    :go_on | :head_back | :rest | :wait | :walk_down => result == :over_pass and shown == @pass
    :lower_loop => result == :lower_loop and shown == @lower
    :move_flight => shown is :too_long(_)
    :find_a_pony => shown is :too_hard(_)
  }

  // If neither way fits, it's the one that moves the flight least.
  claim every way: Way {
    if shown is :too_long(least) and @prospect(way) is :too_long(needed) { least <= needed }
  }

  match (@pass, @lower) {
    (:closed(_), _) => :lower_loop
    (:fits(_, _), _) | (_, :too_hard(_)) => :over_pass
    (:too_long(over), :too_long(around)) if over <= around => :over_pass
    else => :lower_loop
  }
}
