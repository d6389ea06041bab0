// What the family advised last evening for today.
import ../family
import ../guest
import ../rules/itinerary { Day }
import ../rules/reminder { Snag }
import ./notices { Notices }
import ./walk_words { describe_walk }

pub view Reminder(day: Day, snag: Snag?) {
  // On a phone the advice now goes back below the questions, so the focus follows it.
  fn arrive() {
    guest.set_lodge(day.date, day.walk.to)
    Window.focus("verdict")
  }

  <section id="reminder" class="reminder" aria-labelledby="reminder-title" tabindex="-1">
    if snag is some(reason) {
      <p class="eyebrow">"Something has changed"</p>
      <h2 id="reminder-title">"Ask us before you set off."</h2>
      <p class="detail">"We told you to {deed(day)}, but {explain(reason)}."</p>
      if reason == :news { <Notices notices={family.notices}/> }
    } else {
      <p class="eyebrow">"Last evening's advice"</p>
      <h2 id="reminder-title">"Today you {deed(day)}."</h2>
      if day.kind == :walking { <p class="detail">{describe_walk(day, :on_the_day)}</p> }
      <button class="primary" on.click={arrive()}>"We're at {day.walk.to.title}"</button>
    }
  </section>
}

fn deed(day: Day) -> Text {
  lodge = day.walk.to.title
  match day.kind {
    :walking => "walk to {lodge}"
    :wait => "wait at {lodge}"
    else => "rest at {lodge}"
  }
}

table explain(snag: Snag) -> Str {
  :news      => "the trail news now rules that out"
  :limits    => "that would break the family's limits, as they and your answers now stand"
  :unchecked => "we can't check that while the limits, the news or an earlier night is missing"
}
