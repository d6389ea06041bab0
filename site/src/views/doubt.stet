// The question about a night that's in doubt. Each answer is the same as giving that night by hand.
import ../guest
import ../rules/diary { Doubt }
import ../rules/trail { Place }
import ./double_click
import ./lodge_options { LodgeOptions }
import ./words { day_name }

pub view DoubtRequest(doubt: Doubt) {
  question = if doubt.date < guest.today { "Where did you sleep" } else { "Where are you sleeping" }

  <p class="eyebrow">"The family asks"</p>
  <h2>"{question} on {day_name(doubt.date)}?"</h2>
  <p>
    "You gave {doubt.lodge.title} for that night, but while someone was ill you said that you "
    "were at {doubt.place.title}."
  </p>
}

pub view DoubtChoices(doubt: Doubt) {
  fn settle(click: PointerEvent, lodge: Place) {
    if double_click.begins(click) { guest.set_lodge(doubt.date, lodge) }
  }

  <div class="row doubt">
    <button on.click={settle(event, doubt.lodge)}>"Keep {doubt.lodge.title}"</button>
    <button on.click={settle(event, doubt.place)}>"Change to {doubt.place.title}"</button>
    <label>
      "Somewhere else"
      <select on.change={guest.set_lodge(doubt.date, Place.from_name(value))}>
        <LodgeOptions/>
      </select>
    </label>
  </div>
}
