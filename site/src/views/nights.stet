// The question about recent nights, and the walks between them.
import time { Date }
import ../clock
import ../guest
import ../rules/diary { goes_back_far_enough }
import ../rules/pace { fastest, pace_of }
import ../rules/walks { Walk }
import ./lodge_options { LodgeOptions }
import ./words { duration, height_change }

// Every quarter of an hour, up to fourteen hours.
const walking_times = List.filled_by(56, quarter => 15 * (quarter + 1))

pub view NightsQuestion() {
  live diary = guest.answers.diary
  live is_answered = goes_back_far_enough(@diary.beds(clock.today)) and @diary.next_doubt() is none

  <section class="question" class.answered={@is_answered}>
    <h2>"Where have you slept?"</h2>
    <p class="muted">"Unless you're over the pass, go back to your last night below 3,000 m."</p>
    // A new date renames every night, so the key ends any choice that's under way.
    <ol class="nights" key={clock.today}>
      for nights_ago, date in @diary.dates_to_ask(clock.today) key date {
        <li class.filled={@diary.lodge_on(date) is not none}>
          <label>
            <span>{night_name(nights_ago)}</span>
            <select value={@diary.lodge_on(date)} on.change={guest.set_lodge(date, value)}>
              <LodgeOptions/>
            </select>
          </label>
          if @diary.walk_on(date) is some(walk) {
            <WalkingTime date={date} days_ago={nights_ago} walk={walk}/>
          }
        </li>
      }
    </ol>
    <Pace/>
  </section>
}

table night_name(nights_ago: Int) -> Text {
  0    => "Tonight"
  1    => "Last night"
  else => "{nights_ago} nights ago"
}

table walk_name(days_ago: Int) -> Text {
  0    => "Your time today"
  1    => "Your time yesterday"
  else => "Your time {days_ago} days ago"
}

view WalkingTime(date: Date, days_ago: Int, walk: Walk) {
  <div class="walk">
    <span>"{height_change(walk.gain())}, {duration(walk.family_minutes)} for us"</span>
    <select
      aria-label={walk_name(days_ago)}
      value={guest.answers.diary.minutes_on(date)}
      on.change={guest.set_minutes(date, value)}
    >
      <option value="">"And you?"</option>
      for minutes in walking_times { <option value={minutes}>{duration(minutes)}</option> }
    </select>
  </div>
}

view Pace() {
  timings = guest.answers.diary.timings(clock.today)
  pace = pace_of(timings)

  <p class="muted pace">
    if timings.is_empty() {
      "Until you time a walk, we'll take it that you walk as we do."
    } else if pace == 100 {
      "You walk just as we do."
    } else if pace > 100 {
      "You take {pace - 100}% longer than we do, and we'll plan for that."
    } else if pace > fastest {
      "You take {100 - pace}% less time than we do, and we'll plan for that."
    } else {
      "You're quick, but we won't count on more than {100 - fastest}% off our times."
    }
  </p>
}
