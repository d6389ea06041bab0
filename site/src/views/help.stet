// What takes the place of the questions and the plan once someone is ill.
import icons { Icon }
import widgets/dialog
import ../guest
import ../illness
import ../rules/health { Symptom, WayToHelp, walk_to_post_below }
import ../rules/trail { Place, last_before_pass, lodges_beyond_pass }
import ./lodge_options { LodgeOptions }
import ./words { duration, metres }

pub view Help(way_down: WayToHelp?) {
  live is_emergency = guest.answers.health.is_emergency()

  // On a phone the symptoms are a screen below the headline, and they may be ticked in another tab.
  task bring_emergency_into_view {
    run while @is_emergency
    restart on guest.answers.health.symptoms().count(symptom => symptom.is_dangerous)

    Window.scroll_into_view("help-alert")

    // After a reload, the browser then goes back to where the page had been scrolled to.
    _ = await Window.next_frame()
    Window.scroll_into_view("help-alert")
  }

  <section class="help panel" aria-labelledby="help-title">
    <div id="help-alert" class="stack" role="alert">
      <p class="eyebrow"><Icon name={icons.heart_pulse}/>"Planning has stopped"</p>
      <h2 id="help-title" tabindex="-1" autofocus>
        if @is_emergency { "Go down now, and get help." } else { "Go no higher. Get help." }
      </h2>
    </div>
    <ol class="steps">
      <li><strong>"Tell the lodge family now,"</strong>" even if it means waking them."</li>
      if @is_emergency {
        <li>
          <strong>"This can kill within hours."</strong>
          " Start down with companions, even at night, and carry whoever can't walk."
        </li>
        <li>
          <strong>"Ask for oxygen and a rescue,"</strong>
          " but don't wait for them if you can go down."
        </li>
      } else {
        <li><strong>"See a health worker."</strong>" Up here, any illness may be the altitude."</li>
        <li><strong>"Go down if it gets worse or doesn't ease,"</strong>" and never go alone."</li>
      }
      <li><strong>"Don't leave them by themselves."</strong>" The flight can be changed."</li>
    </ol>
    <HealthPost way_down={way_down}/>
    <p class="muted">
      "This trail and its health posts are made up, and no doctor has checked this advice. "
      "If someone is really ill, call the local emergency number, and then a doctor or your "
      "insurer's emergency line."
    </p>
  </section>
}

view HealthPost(way_down: WayToHelp?) {
  <div class="health-post">
    <label>
      "Where are you now?"
      <select
        aria-label="Where are you now?"
        value={way_down?.walk.from}
        on.change={if value is some(place) { guest.set_place(place) }}
      >
        <LodgeOptions/>
      </select>
      <small>
        "Between lodges, choose the one that you can reach without climbing. If you're above "
        "{last_before_pass.title} and haven't reached the top of the pass, that's "
        "{last_before_pass.title}."
      </small>
    </label>
    <div class="directions" role="status">
      if way_down is some(way) { <Warnings lodge={way.walk.from}/> }
      <p>
        match way_down {
          none => "Say where you are, and we'll show the way down to a health post."
          some(way) => "{describe_way(way)}"
        }
      </p>
    </div>
  </div>
}

fn describe_way(way: WayToHelp) -> Text {
  (walk, lodge) = (way.walk, way.walk.from.title)
  way_there = "at {walk.to.title}, {metres(-walk.gain())} lower. "
    + "It's downhill all the way, and takes a fit walker {duration(walk.family_minutes)}."
  match way.post {
    :here => "There is a health post here in {lodge}."
    :below => "From {lodge}, there is a health post {way_there}"
    :here_but_too_high => "There is a health post here in {lodge}, but you must still go down. "
      + "The next one is {way_there}"
  }
}

// The lodge may have been given as tonight's before setting off, so there may still be a climb on
// the way to it.
view Warnings(lodge: Place) {
  // A day over the pass most likely ends at one of the first two lodges beyond it, so whoever gave
  // one of those may still be short of the top.
  may_be_short_of_top = lodges_beyond_pass[..2].has(lodge)

  // The only climb on the way to the very first is that one, so it needs no second warning.
  is_only_reached_from_top = lodge == lodges_beyond_pass[0]

  if may_be_short_of_top { <TurnRound/> }
  if not is_only_reached_from_top {
    <p>
      "If you'd have to climb to reach {lodge.title}, don't. "
      "Choose a lodge that you can walk down to."
    </p>
  }
}

view TurnRound() {
  way_back = walk_to_post_below(last_before_pass)

  <p>
    "These directions are only for someone who is past the top of the pass. Anyone short of it "
    "must turn round, and go down through {way_back.from.title} to the health post at "
    "{way_back.to.title}. If you're below {way_back.from.title}, don't climb to it: "
    "go straight down."
  </p>
}

pub view Symptoms() {
  <section class="questions" aria-label="Symptoms">
    <SymptomGroup legend="What do they feel?" is_dangerous={false}/>
    <SymptomGroup legend="Any of these is an emergency" is_dangerous={true}/>
    <button on.click={await ask_to_withdraw()}>"Nobody is ill now"</button>
  </section>
}

view SymptomGroup(legend: Str, is_dangerous: Bool) {
  <fieldset>
    <legend>{legend}</legend>
    for symptom in Symptom.all if symptom.is_dangerous == is_dangerous {
      <label>
        <input
          type="checkbox"
          checked={guest.answers.health.symptoms().has(symptom)}
          on.change={illness.set_symptom(symptom, checked)}
        />
        {symptom.title}
      </label>
    }
  </fieldset>
}

fn ask_to_withdraw() {
  detail = "Only withdraw the report if it was a mistake, or if every symptom has gone. "
    + "Feeling better after a painkiller doesn't count."
  if await dialog.confirm("Is nobody ill?", detail, accept: "Withdraw the report") {
    illness.withdraw_report()
  }
}
