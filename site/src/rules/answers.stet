// All that a guest has told the family, and how illness cancels the advice that's kept with it.
import json { Json }
import time { Date }
import ./diary { Diary }
import ./health { Health, Symptom }

// `cancellations` goes up whenever illness cancels advice. So a copy of the answers, such as Undo
// or a sleeping tab holds, is from before a report if its number is different.
pub data Answers {
  health: Health = Health(),
  diary: Diary = Diary(),
  flight: Date? = none,
  cancellations: Int = 0,
}

pub Answers is Json

spec fn Answers.has_no_advice(self) -> Bool {
  every date: Date { @diary.advised_after(date) is none }
}

// A report of illness cancels all the advice that was given before it. That's done again as it's
// withdrawn, since it may have been saved by an earlier version of the page.
pub fn Answers.change_health(edit self, change: pure fn(edit Health)) {
  claim if old @health.is_ill() or @health.is_ill() {
    @has_no_advice() and @cancellations > old @cancellations
  } else {
    identical(self, Answers { ..old self, health: @health })
  }

  claim @diary.has_answers_of(old @diary) and @flight == old @flight

  was_ill = @health.is_ill()
  change(edit @health)
  if was_ill or @health.is_ill() {
    @diary.forget_advice()
    @cancellations += 1
  }
}

// Changes the diary and the flight. The change was made from a copy of the answers, which had seen
// this many cancellations. If someone has been reported ill since, it can't bring back advice.
pub fn Answers.change_trek(
  edit self,
  cancellations_seen: Int,
  change: pure fn(edit Diary, edit Date?),
) {
  claim if cancellations_seen != @cancellations { @has_no_advice() }
  claim @health == old @health and @cancellations == old @cancellations

  change(edit @diary, edit @flight)
  if cancellations_seen != @cancellations { @diary.forget_advice() }
}

// The report of illness that is saved by itself overrules "All well". The answers may have a copy
// of it, and if the two differ, a symptom in either counts.
pub fn Answers.with_report(self, report: Health) -> Answers {
  claim result.health.is_ill() == (report.is_ill() or @health.is_ill())
  claim identical(result, Answers { ..self, health: result.health })
  claim every symptom: Symptom {
    result.health.symptoms().has(symptom)
      == (report.symptoms().has(symptom) or @health.symptoms().has(symptom))
  }

  // Only the answers can say that they're well.
  claim if not report.is_ill() { result.health == @health }

  var health = @health
  health.include(report)
  Answers { ..self, health }
}

// A saved "All well" may be older than a report that couldn't be saved. So it's left out, unless
// someone has also said it in this tab since the page was opened.
pub fn Answers.with_all_well_only_if(self, was_said_here: Bool) -> Answers {
  claim every date: Date {
    result.health.is_well_on(date) == (was_said_here and @health.is_well_on(date))
  }

  claim if @health.is_ill() { result.health == @health } else { not result.health.is_ill() }
  claim identical(result, Answers { ..self, health: result.health })

  var health = @health
  if not was_said_here { health.ask_again() }
  Answers { ..self, health }
}
