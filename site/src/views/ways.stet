// The two ways to the airstrip, each on a tab of its own.
import icons { Icon }
import widgets/tabs
import ../clock
import ../guest
import ../rules/dates { days_after }
import ../rules/outlook { Outlook }
import ../rules/search { Prospect }
import ../rules/trail { Way }
import ./chosen_way
import ./flags { Flags }
import ./schedule { Schedule }
import ./words { day_name }

pub view Ways(outlook: Outlook) {
  if outlook.is_beyond_pass() {
    <Plan prospect={outlook.pass}/>
    return
  }

  <tabs.Tabs
    id="ways"
    aria-label="Ways to the airstrip"
    items={Way.all}
    selected={chosen_way.way}
    on.select={chosen_way.look_at(value)}
  >
    view label(way) {
      {if way == :over_pass { "Over the pass" } else { "Lower loop" }}
      if outlook.prospect(way) is :fits(_, _) {
        <span class="badge success">"fits"</span>
      } else {
        <span class="badge">"doesn't fit"</span>
      }
    }
  </tabs.Tabs>
  <tabs.Panel id="ways"><Plan prospect={outlook.prospect(chosen_way.way)}/></tabs.Panel>
}

view Plan(prospect: Prospect) {
  <div class="plan">
    match prospect {
      :fits(itinerary, _) => {
        <Flags itinerary={itinerary}/>
        <Schedule itinerary={itinerary}/>
        <footer>
          <p class="muted">
            if itinerary.count(:in_hand) > 0 { "Days in hand are for snow, or for more rest. " }
            "Ask again each evening, and tell us at once if anyone feels ill."
          </p>
          <button on.click={Window.print()}><Icon name={icons.printer}/>"Print"</button>
        </footer>
      }
      :too_long(days_needed) => {
        flight = days_after(clock.today, days_needed + 1)
        <p>"To go this way, you'd need a flight on {day_name(flight)} or later."</p>
        <button on.click={guest.set_flight(flight)}>"Plan for that flight"</button>
      }
      :too_hard(stage) => {
        <p>
          "More days wouldn't help, since there's no bed between {stage.from.title} and "
          "{stage.to.title}."
        </p>
      }
      :closed(_) => <p>
        "A later flight wouldn't help, since the pass is closed until further notice."
      </p>
    }
  </div>
}
