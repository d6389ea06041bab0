// The limits that every plan keeps, and the sliders that set them.
import ../family
import ../rules/limits { Limits, day_climb, early_start_hours, thin_air }
import ./words { metres }

pub view FamilyLimits() {
  live are_lost = family.limits is none
  live current = family.limits else Limits {}
  var is_open = false

  // Lost limits are shown unasked, and mustn't fold away at the first move of a slider.
  fn choose(chosen: Limits) {
    @is_open = true
    family.set_limits(chosen)
  }

  <details class="limits" open={@is_open or @are_lost}>
    <summary on.click.prevent={@is_open = not @is_open}>"The family's limits"</summary>
    <div class="stack">
      <label>
        <span>"Sleep at most " <b>{metres(@current.nightly_gain)}</b> " higher each night."</span>
        <input
          type="range"
          aria-label="Nightly gain"
          min="300"
          max="500"
          step="50"
          value={@current.nightly_gain}
          on.input={choose(Limits { ..@current, nightly_gain: value })}
        />
      </label>
      <label>
        <span>
          "Rest a day after gaining "
          <b>{metres(@current.rest_after)}</b>
          " above {metres(thin_air)}."
        </span>
        <input
          type="range"
          aria-label="Gain between rests"
          min="600"
          max="1000"
          step="100"
          value={@current.rest_after}
          on.input={choose(Limits { ..@current, rest_after: value })}
        />
      </label>
      <label>
        <span>
          "Walk at most " <b>"{@current.day_hours} hours"</b>
          ", or {@current.day_hours + early_start_hours} over the pass."
        </span>
        <input
          type="range"
          aria-label="Hours a day"
          min="5"
          max="9"
          value={@current.day_hours}
          on.input={choose(Limits { ..@current, day_hours: value })}
        />
      </label>
      <p class="muted">
        "Whoever is due a rest may go down instead. No walk climbs more than {metres(day_climb)}, "
        "and the day before the flight is always spare."
      </p>
      <button disabled={@current == Limits {} and not @are_lost} on.click={choose(Limits {})}>
        "Use our usual limits"
      </button>
      // This comes last, so that no control moves from under a finger when it goes.
      if @are_lost {
        <p class="alert warning" role="alert">
          "The saved limits couldn't be read, so these are only our usual ones. "
          "Check all three: we'll plan with them as soon as one is set."
        </p>
      }
    </div>
  </details>
}
