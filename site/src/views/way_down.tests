// Someone who is ill does as the page says, from every lodge and from partway along every leg. The
// places that it names are checked against the trail itself, and not against `way_to_help`.
import test_tabs { BrowserTab, css, open_tab }
import ../rules/trail { Place }
import ../rules/walks
import ./evening { shown }

with test_tabs

fn is_downhill(from: Place, to: Place) -> Bool {
  from == to
    or trail.steps_from(from).any(step => step.to.height < from.height and is_downhill(step.to, to))
}

fn leads_down_to_help(from: Place, stops: [Place]) -> Bool {
  next = stops.first() else return from.has_health_post
  is_downhill(from, next) and leads_down_to_help(next, stops[1..])
}

fn places_named(words: Str) -> List<Place> {
  named = Place.all.filter(place => words.contains(place.title))
  named.sorted_by(place => words.cut_text(place.title).0.size)
}

// The places that someone at `here` is sent to once this lodge has been chosen, in the order that
// they're named. They pass over a warning that isn't for them, and act on the first thing that is.
fn stops_given(tab: BrowserTab, lodge: Place, here: Place) -> List<Place> {
  tab.type("Where are you now?", lodge.name)
  for words in shown(tab, ".health-post p") {
    named = places_named(words)
    if words.starts_with("If you'd have to climb") {
      if is_downhill(here, named[0]) { continue }
      return stops_given(tab, here, here)
    }

    if words.contains("past the top") and here.stretch == :far_side { continue }
    is_let_off =
      words.contains("If you're below High Camp") and here.height < Place.high_camp.height
    return named.filter(place => not is_let_off or place != :high_camp)
  }

  []
}

// The lodge at this end of a leg, or else the ones on either side of it.
fn nearest_lodges(end: Place) -> List<Place> {
  if end.is_lodge() { [end] } else { trail.steps_from(end).map(step => step.to) }
}

test "from every lodge, the directions start there and lead down to a health post" {
  tab = open_tab("/")
  tab.click("Someone is ill")
  for lodge in Place.all.filter(place => place.is_lodge()) {
    stops = stops_given(tab, lodge, lodge)
    expect stops.first() == lodge and leads_down_to_help(lodge, stops)
  }
}

test "in an emergency, directions lead lower from every lodge above 3,000 m, and name any post there" {
  tab = open_tab("/")
  tab.click("Someone is ill")
  tab.click("Wet cough or blue lips")
  for lodge in Place.all.filter(place => place.is_lodge()) {
    stops = stops_given(tab, lodge, lodge)
    expect stops.first() == lodge and leads_down_to_help(lodge, stops)
    expect stops.any(stop => stop.height < lodge.height)
      == (lodge.height > 3000 or not lodge.has_health_post)
    expect tab.has_text(css(".directions"), "health post here") == lodge.has_health_post
  }
}

test "nobody between two lodges is sent uphill, even if they choose the lower one beyond a climb" {
  tab = open_tab("/")
  tab.click("Someone is ill")
  for leg in trail.legs {
    // Partway along a leg, they can reach its foot without climbing, and whatever is below that.
    foot = if leg.from.height < leg.to.height { leg.from } else { leg.to }
    around = nearest_lodges(leg.from) + nearest_lodges(leg.to)
    for chosen in [foot] + around.filter(lodge => lodge.height < foot.height) {
      stops = stops_given(tab, chosen, foot)
      expect leads_down_to_help(foot, stops)

      // Wherever the lower lodge is the wrong one, the words under the question name the right one.
      expect chosen == foot or shown(tab, ".health-post small")[0].contains(foot.title)
    }
  }
}

// The longest walk that a guest can time is 14 hours. Whoever is partway along one of its legs can
// walk down to a lodge on its path, so it's enough to try from those.
test "nobody who gave tonight's lodge before setting off is sent uphill from anywhere on the way" {
  tab = open_tab("/")
  tab.click("Someone is ill")
  lodges = Place.all.filter(place => place.is_lodge())
  for here in lodges {
    for tonight in lodges {
      walk = walks.between(here, tonight) else continue
      if walk.family_minutes > 14 * 60 { continue }
      expect leads_down_to_help(here, stops_given(tab, tonight, here))
    }
  }
}
