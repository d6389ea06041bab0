// The advice as it stands now, and the keeping of it for the morning's reminder.
import tab
import ./clock
import ./family
import ./guest
import ./rules/advice { advise }
import ./rules/reminder { day_to_repeat, keep_advice, snag_in }
import ./saved_answers { save_trek }

pub live advice = advise(guest.answers, family.limits, family.news, clock.today)
pub live reminder = day_to_repeat(guest.answers, clock.today)

pub live snag = if @reminder is some(day) {
  snag_in(day, guest.answers.diary, family.limits, family.news)
} else {
  none
}

// Only advice that someone could see has been given. A tab that was out of sight overnight still
// has yesterday's date when it comes back, and may have made a new plan with this morning's news.
task keep_the_advice_for_tomorrow {
  run while tab.visible
  restart on @advice, guest.answers.cancellations

  :plan(outlook) = @advice else return
  if clock.is_behind() { return }
  save_trek((diary, flight) => keep_advice(edit diary, flight, outlook))
}
