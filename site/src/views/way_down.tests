// Someone who is ill does as the page says, from every lodge and from partway along every leg. The
// places that it names are checked against the trail itself, and not against `way_to_help`.
import test_tabs { BrowserTab, open_tab }
import ../rules/trail { Place }
import ./evening { shown }

with test_tabs

fn is_downhill(from: Place, to: Place) -> Bool {
  from == to
    or trail.steps_from(from).any(step => step.to.height < from.height and is_downhill(step.to, to))
}

fn leads_down_to_help(from: Place, stops: [Place]) -> Bool {
  next = stops.first() else return from.has_health_post
  is_downhill(from, next) and leads_down_to_help(next, stops[1..])
}

// The places that they're sent to once they have chosen this lodge, in the order that they're
// named. Whoever is short of the top acts on the first thing that they read. Anyone else passes
// over a warning that isn't for them.
fn stops_given(tab: BrowserTab, lodge: Place, is_short_of_top: Bool) -> List<Place> {
  tab.type("Where are you now?", lodge.name)
  paragraphs = shown(tab, ".health-post p")
  words = paragraphs[if is_short_of_top { 0 } else { paragraphs.size - 1 }]
  named = Place.all.filter(place => words.contains(place.title))
  named.sorted_by(place => words.cut_text(place.title).0.size)
}

// The lodge at this end of a leg, or else the ones on either side of it.
fn nearest_lodges(end: Place) -> List<Place> {
  if end.is_lodge() { [end] } else { trail.steps_from(end).map(step => step.to) }
}

test "from every lodge, the directions start there and lead down to a health post" {
  tab = open_tab("/")
  tab.click("Someone is ill")
  for lodge in Place.all.filter(place => place.is_lodge()) {
    stops = stops_given(tab, lodge, is_short_of_top: lodge.stretch == :upper_valley)
    expect stops.first() == lodge and leads_down_to_help(lodge, stops)
  }
}

test "nobody between two lodges is sent uphill, even if they choose the lower one beyond a climb" {
  tab = open_tab("/")
  tab.click("Someone is ill")
  for leg in trail.legs {
    // Partway along a leg, they can reach its foot without climbing, and whatever is below that.
    foot = if leg.from.height < leg.to.height { leg.from } else { leg.to }
    around = nearest_lodges(leg.from) + nearest_lodges(leg.to)
    for chosen in [foot] + around.filter(lodge => lodge.height < foot.height) {
      stops = stops_given(tab, chosen, is_short_of_top: foot.stretch == :upper_valley)
      expect leads_down_to_help(foot, stops)

      // Wherever the lower lodge is the wrong one, the words under the question name the right one.
      expect chosen == foot or shown(tab, ".health-post small")[0].contains(foot.title)
    }
  }
}
