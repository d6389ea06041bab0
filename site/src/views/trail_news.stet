// Where the family lists, adds and removes its notices.
import icons { Icon }
import time { Date }
import ../clock
import ../family
import ../rules/dates { days_after }
import ../rules/news { Notice, Refusal, Until, furthest_notice }
import ../rules/trail { Place, airstrip }
import ./double_click
import ./lodge_options { LodgeOptions }
import ./notices { describe }
import ./words { day_name }

pub view TrailNews() {
  live is_lost = family.news is none
  var is_open = false

  fn remove(click: PointerEvent, notice: Notice) {
    double_click.cover_spot(click)
    if double_click.is_first_click(click) { family.remove_notice(notice) }
  }

  // Lost news is shown unasked, and mustn't fold away once the first notice is back.
  <details class="news" open={@is_open or @is_lost}>
    <summary on.click.prevent={@is_open = not @is_open}>
      <span>
        "Trail news"
        if not family.notices.is_empty() { " " <span class="badge">"{family.notices.size}"</span> }
      </span>
    </summary>
    <div class="stack">
      if @is_lost {
        <p class="alert warning" role="alert">
          "The saved news couldn't be read. Add every notice again: we'll plan as soon as there's one."
        </p>
        <button on.click={family.confirm_no_news()}>"Confirm that there's no news"</button>
      }
      <NoticeForm
        on.add={
          @is_open = true
          family.add_notice(value)
        }
      />
      // The list comes last, so that the form doesn't move as it grows.
      if not family.notices.is_empty() {
        <ul class="list" aria-label="Notices" aria-live="polite" tabindex="-1">
          for i, notice in family.notices key i {
            <li>
              <span>{describe(notice)}</span>
              // The key keeps the focus, or a press that has begun, from passing to another notice.
              <button
                key={(notice, family.notices.size)}
                class="icon"
                aria-label="Remove: {describe(notice)}"
                on.click={remove(event, notice)}
              >
                <Icon name={icons.trash_2}/>
              </button>
            </li>
          }
        </ul>
      } else if not @is_lost {
        <p class="muted">
          "There's no news, so we plan for an open pass and a bed at every lodge."
        </p>
      }
    </div>
  </details>
}

view NoticeForm(on.add: Notice) {
  var is_closure = true
  var lodge: Place? = none
  var first: Date? = none
  var last: Date? = none
  var has_no_end = false
  var refusal: Refusal? = none
  live unit = if @is_closure { "date" } else { "full night" }
  live is_open_ended = @is_closure and @has_no_end

  fn add() {
    place = if @is_closure { some(trail.pass) } else { @lodge }
    until = if @is_open_ended {
      some(Until.further_notice)
    } else {
      @last.map(date => Until.date(date))
    }

    clock.catch_up()
    notice = Notice.of(place, @first, until, clock.today) catch e {
      @refusal = e
      return
    }

    on.add(notice)
    (@lodge, @first, @last, @has_no_end, @refusal) = (none, none, none, false, none)
  }

  <form aria-label="New notice" on.submit={add()} on.input={@refusal = none}>
    <fieldset class="kinds">
      <legend class="sr-only">"What have you heard?"</legend>
      <label>
        <input type="radio" name="kind" checked={@is_closure} on.change={@is_closure = true}/>
        "The pass is closed"
      </label>
      <label>
        <input type="radio" name="kind" checked={not @is_closure} on.change={@is_closure = false}/>
        "A lodge is full"
      </label>
    </fieldset>
    if not @is_closure {
      <label>
        "Which lodge?"
        <select value={edit @lodge}><LodgeOptions leaving_out={airstrip}/></select>
      </label>
    }
    <div class="dates">
      <label>"First {@unit}" <input type="date" value={edit @first}/></label>
      if not @is_open_ended {
        <label>"Last {@unit}" <input type="date" value={edit @last}/></label>
      }
    </div>
    if @is_closure {
      <label><input type="checkbox" checked={edit @has_no_end}/>"Until further notice"</label>
    }
    <button>"Add the notice"</button>
    if @refusal is some(reason) {
      <p class="alert danger" role="alert">{explain(reason, @unit, clock.today)}</p>
    }
  </form>
}

fn explain(refusal: Refusal, unit: Str, today: Date) -> Text {
  match refusal {
    :no_lodge => "Choose the lodge that's full."
    :never_full => "{airstrip.title} is never full."
    :no_first => "Give the first {unit}."
    :no_last => "Give the last {unit}. It can be the same as the first."
    :past => "The first {unit} can't be before today, {day_name(today)}."
    :too_far => "A notice can't reach more than {furthest_notice} days ahead, which is "
      + "{day_name(days_after(today, furthest_notice))}."
    :backwards => "The last {unit} can't be before the first."
  }
}
