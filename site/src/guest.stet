// The guest's answers as this tab sees them, and each way to change them. A report of illness is
// made and withdrawn in illness.stet.
import time { Date }
import ./clock
import ./illness
import ./rules/answers { Answers }
import ./rules/diary { Diary, Lodge, Minutes }
import ./rules/trail { Place }
import ./saved_answers { save_health, save_trek }

// This isn't saved, so every opening of the page asks afresh.
var has_said_well = false

pub live answers =
  saved_answers.value.with_report(illness.report).with_all_well_only_if(@has_said_well)

pub live is_blank = is_blank_trek(@answers.diary, @answers.flight)

fn is_blank_trek(diary: Diary, flight: Date?) -> Bool { diary == Diary() and flight is none }

pub fn report_well() {
  clock.catch_up()
  date = clock.today
  save_health(it => it.report_well(date))
  @has_said_well = true
}

pub fn ask_about_health_again() { save_health(it => it.ask_again()) }

// The page offers nights as "Tonight" and "Last night". If its date was wrong, we can't tell which
// night was meant, so it catches up and changes none.
fn save_night(change: pure fn(edit Diary)) {
  if clock.is_behind() { clock.catch_up() } else { save_trek((diary, _) => change(edit diary)) }
}

pub fn set_lodge(date: Date, lodge: Place?) { save_night(it => it.set_lodge(date, lodge)) }

pub fn set_minutes(date: Date, minutes: Minutes?) {
  save_night(it => it.set_minutes(date, minutes))
}

pub fn set_place(place: Lodge) {
  clock.catch_up()
  date = clock.today
  save_trek((diary, _) => diary.set_place(date, place))
}

pub fn set_flight(date: Date?) { save_trek((_, flight) => flight = date) }

pub fn clear_trek() {
  save_trek((diary, flight) => (diary, flight) = (Diary(), none))
}

// This only fills in a blank page, since another tab may have been given answers a moment ago.
// Their health is left out, since only the guest can answer that, and only now.
pub fn fill_trek(given: Answers) {
  save_trek((diary, flight) => {
    if is_blank_trek(diary, flight) { (diary, flight) = (given.diary, given.flight) }
  }, made_from: given)
}
