// What the page remembers: the guest's answers, and the family's limits and news.
import json
import storage
import tab
import time { Date }
import ./clock
import ./illness
import ./rules/advice { advise }
import ./rules/answers { Answers }
import ./rules/diary { Diary, Lodge, Minutes }
import ./rules/limits { Limits, read_limits }
import ./rules/news { News, Notice }
import ./rules/reminder { day_to_repeat, keep_advice, snag_in }
import ./rules/trail { Place, Way }
import ./saved_answers { save_health, save_trek }

live saved_limits = storage.slot("limits", some(Limits {}), from_text: read_saved_limits)
live saved_news = storage.slot("news", some(News()), from_text: read_saved_news)

// This isn't saved, so every opening of the page asks afresh.
var has_said_well = false

pub live answers =
  saved_answers.value.with_report(illness.report).with_all_well_only_if(@has_said_well)

pub live limits = @saved_limits.value
pub live news = @saved_news.value?.as_of(clock.today)
pub live notices = @news?.notices else []
pub live advice = advise(@answers, @limits, @news, clock.today)
pub live reminder = day_to_repeat(@answers, clock.today)

pub live snag = if @reminder is some(day) {
  snag_in(day, @answers.diary, @limits, @news)
} else {
  none
}

// Limits that can't be read are none. If the slot's default stood in for them, nobody would have
// chosen it, and choosing the usual ones would be no change to save.
fn read_saved_limits(text: Str) -> Limits?? { some(read_limits(text)) }

// So is news that can't be read.
fn read_saved_news(text: Str) -> News?? { some(json.try_decode<News>(text)) }

// The guest may look at a way other than the one that's advised, until they change an answer.
var chosen_way: Way? = none

pub live way: Way = match @advice {
  :plan(outlook) => @chosen_way else outlook.advised_way()
  else => :over_pass
}

pub fn look_at(chosen: Way) { @chosen_way = chosen }

task return_to_the_advised_way {
  restart on @advice

  @chosen_way = none
}

pub fn report_well() {
  clock.catch_up()
  date = clock.today
  save_health(it => it.report_well(date))
  @has_said_well = true
}

// The page offers nights as "Tonight" and "Last night". If its date was wrong, we can't tell which
// night was meant, so it catches up and changes none.
fn change_night(change: pure fn(edit Diary)) {
  if clock.is_behind() { clock.catch_up() } else { save_trek((diary, _) => change(edit diary)) }
}

pub fn set_lodge(date: Date, lodge: Place?) { change_night(it => it.set_lodge(date, lodge)) }

pub fn set_minutes(date: Date, minutes: Minutes?) {
  change_night(it => it.set_minutes(date, minutes))
}

pub fn set_place(place: Lodge) {
  clock.catch_up()
  date = clock.today
  save_trek((diary, _) => diary.set_place(date, place))
}

pub fn set_flight(date: Date?) { save_trek((_, flight) => flight = date) }

// Only advice that someone could see has been given. A tab that was out of sight overnight still
// has yesterday's date when it comes back, and may have made a new plan with this morning's news.
task keep_the_advice_for_tomorrow {
  run while tab.visible
  restart on @advice, @answers.cancellations

  :plan(outlook) = @advice else return
  if clock.is_behind() { return }
  save_trek((diary, flight) => keep_advice(edit diary, flight, outlook))
}

pub live is_blank = is_blank_trek(@answers.diary, @answers.flight)

fn is_blank_trek(diary: Diary, flight: Date?) -> Bool { diary == Diary() and flight is none }

pub fn clear_trek() {
  save_trek((diary, flight) => (diary, flight) = (Diary(), none))
}

// This only fills in a blank page, since another tab may have been given answers a moment ago.
// Their health is left out, since only the guest can answer that, and only now.
pub fn fill_trek(given: Answers) {
  save_trek((diary, flight) => {
    if is_blank_trek(diary, flight) { (diary, flight) = (given.diary, given.flight) }
  }, made_from: given)
}

pub fn ask_about_health_again() { save_health(it => it.ask_again()) }

pub fn set_limits(chosen: Limits) { @saved_limits.set(chosen) }

fn change_news(change: pure fn(edit News?)) { @saved_news.change(it => change(edit it)) }

// This replaces news that can't be read, and forgets the notices that are over.
pub fn add_notice(notice: Notice) {
  clock.catch_up()
  date = clock.today
  change_news(it => it = News { notices: (it?.as_of(date).notices else []) + [notice] })
}

pub fn remove_notice(notice: Notice) {
  change_news(it => if edit it is some(saved) { saved.remove(notice) })
}

// Another tab may have added a notice a moment ago, and this doesn't erase it.
pub fn confirm_no_news() {
  change_news(it => if it is none { it = News() })
}
