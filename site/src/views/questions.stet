// What the family asks each evening.
import icons { Icon }
import widgets/toasts
import ../adviser
import ../clock
import ../guest
import ../illness
import ../rules/dates { days_after }
import ./family_limits { FamilyLimits }
import ./nights { NightsQuestion }
import ./trail_news { TrailNews }
import ./words { day_name }

pub view Questions() {
  <section class="questions" aria-label="Questions">
    <HealthQuestion/>
    <NightsQuestion/>
    <FlightQuestion/>
    <FamilyLimits/>
    <TrailNews/>
    <button
      class="start-again"
      disabled={guest.is_blank and adviser.advice == :ask(:health)}
      on.click={start_again()}
    >
      <Icon name={icons.rotate_ccw}/>"Clear for the next guest"
    </button>
  </section>
}

action start_again() {
  overlap if running

  cleared = guest.answers
  guest.clear_trek()
  guest.ask_about_health_again()
  Window.focus("all-well")
  if await toasts.show_with_button("The answers were cleared.", "Undo") {
    guest.fill_trek(cleared)
    guest.ask_about_health_again()
  }
}

// Once there are new answers, the old ones can't be put back.
task take_away_undo {
  run while not guest.is_blank

  start_again.stop()
}

view HealthQuestion() {
  live is_well = guest.answers.health.is_well_on(clock.today)

  fn say_well() {
    guest.report_well()
    if adviser.reminder is none { return }
    Window.focus("reminder")
    Window.scroll_into_view("reminder")
  }

  <section class="question" class.answered={@is_well}>
    <h2>"How is everyone feeling?"</h2>
    <p class="muted">
      "A headache, nausea, dizziness or anything else counts as ill, however mild."
    </p>
    <div class="choices">
      <button id="all-well" aria-pressed={@is_well} on.click={say_well()}>
        <Icon name={icons.smile}/>"All well"
      </button>
      <button on.click={illness.report_ill()}>
        <Icon name={icons.heart_pulse}/>"Someone is ill"
      </button>
    </div>
  </section>
}

view FlightQuestion() {
  live flight = guest.answers.flight
  live tomorrow = days_after(clock.today, 1)
  live is_ahead = @flight is some(date) and date > clock.today

  // A flight that is missing or has gone starts again from tomorrow.
  fn move_flight(days: Int) {
    moved = @flight?.plus_days(days) else @tomorrow
    guest.set_flight(if moved < @tomorrow { @tomorrow } else { moved })
  }

  <section class="question" class.answered={@is_ahead}>
    <h2>"When is your flight out?"</h2>
    <div class="flight">
      <button class="icon" aria-label="Fly a day earlier" on.click={move_flight(-1)}>
        <Icon name={icons.minus}/>
      </button>
      <input
        type="date"
        aria-label="Flight date"
        value={@flight}
        on.change={guest.set_flight(value)}
      />
      <button class="icon" aria-label="Fly a day later" on.click={move_flight(1)}>
        <Icon name={icons.plus}/>
      </button>
    </div>
    <p class="muted">"Today is {day_name(clock.today)}. Planes leave Hawa Tar at dawn."</p>
  </section>
}
