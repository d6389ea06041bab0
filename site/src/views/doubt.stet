// The question about a night that's in doubt. Each answer is the same as giving that night by hand.
import ../clock
import ../guest
import ../rules/diary { Doubt }
import ../rules/trail { Place }
import ./double_click
import ./lodge_options { LodgeOptions }
import ./words { day_name }

pub view DoubtRequest(doubt: Doubt) {
  question = if doubt.date < clock.today { "Where did you sleep" } else { "Where are you sleeping" }

  <p class="eyebrow">"The family asks"</p>
  <h2>"{question} on {day_name(doubt.date)}?"</h2>
  <p>
    "You gave {doubt.lodge.title} for that night, but while someone was ill you said that you "
    "were at {doubt.place.title}."
  </p>
}

pub view DoubtChoices(doubt: Doubt) {
  // A closed list changes at every key, so what it shows isn't an answer until it's confirmed.
  var elsewhere: Place? = none

  fn settle(click: PointerEvent, lodge: Place) {
    double_click.cover_spot(click)
    if double_click.is_first_click(click) { guest.set_lodge(doubt.date, lodge) }
  }

  <div class="row">
    <button on.click={settle(event, doubt.lodge)}>"Keep {doubt.lodge.title}"</button>
    <button on.click={settle(event, doubt.place)}>"Change to {doubt.place.title}"</button>
  </div>
  <div class="row doubt">
    <label>
      "Somewhere else"
      <select aria-describedby="how-to-finish" value={edit @elsewhere}><LodgeOptions/></select>
    </label>
    <button
      class.primary={@elsewhere is not none}
      disabled={@elsewhere is none}
      on.click={if @elsewhere is some(lodge) { settle(event, lodge) }}
    >
      if @elsewhere is some(lodge) { "Confirm {lodge.title}" } else { "Confirm" }
    </button>
    <small id="how-to-finish" class="muted">"Choose the lodge, and then press Confirm."</small>
  </div>
}
