// What the family asks each evening.
import icons { Icon }
import ../guest

pub view Questions() {
  <section class="questions" aria-label="Questions">
    <HealthQuestion/>
  </section>
}

view HealthQuestion() {
  live is_well = guest.answers.health.is_well_on(guest.today)

  <section class="question" class.answered={@is_well}>
    <h2>"How is everyone feeling?"</h2>
    <p class="muted">
      "A headache, nausea, dizziness or anything else counts as ill, however mild."
    </p>
    <div class="choices">
      <button aria-pressed={@is_well} on.click={guest.report_well()}>
        <Icon name={icons.smile}/>"All well"
      </button>
      <button on.click={guest.report_ill()}>
        <Icon name={icons.heart_pulse}/>"Someone is ill"
      </button>
    </div>
  </section>
}
