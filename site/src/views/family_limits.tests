import test_tabs { BrowserTab, css, open_tab }
import ./evening { answer, directions, has_plan, headline, reopen, shown }

with test_tabs

// A guest who has gained 700 m above 3,000 m, with the limits open.
fn at_bhojpatra() -> BrowserTab {
  tab = answer(["bhojpatra", "seto_gompa", "dobhan"], "2027-03-20")
  tab.click("The family's limits")
  tab
}

test "a shorter gain between rests calls for one sooner" {
  tab = at_bhojpatra()
  expect headline(tab).starts_with("Go on")
  tab.type("Gain between rests", "700")
  expect headline(tab) == "Rest here at Bhojpatra."
  expect shown(tab, ".limits b") == ["500 m", "700 m", "7 hours"]
}

test "a smaller nightly gain judges the nights so far, and the ones to come" {
  tab = at_bhojpatra()
  tab.type("Nightly gain", "300")
  expect shown(tab, ".tomorrow")
    == ["You came up by more than 300 m in a night, so give your body 1 day to catch up."]
  expect shown(tab, "td:last-child").filter(change => change.starts_with("+"))
    == ["+200 m", "+280 m", "+210 m", "+250 m"]
}

test "shorter days move the start of the crossing up to High Camp" {
  tab = at_bhojpatra()
  tab.type("Hours a day", "5")
  expect shown(tab, ".limits label span")[2] == "Walk at most 5 hours, or 7 over the pass."
  expect shown(tab, "td:nth-child(2)").has("High Camp")
  expect shown(tab, "td:nth-child(3)").has("6 h 30")
  expect not shown(tab, "td:nth-child(3)").has("5 h 30")
}

test "the limits are kept, until the usual ones are asked for" {
  tab = at_bhojpatra()
  tab.type("Hours a day", "9")
  tab.reload()
  tab.click("The family's limits")
  expect shown(tab, ".limits b") == ["500 m", "800 m", "9 hours"]
  tab.click("Use our usual limits")
  expect tab.value("Hours a day") == "7" and tab.is_disabled("Use our usual limits")
}

// The pass would fit at the usual nightly gain, but the family has set 300 m.
fn at_dobhan() -> BrowserTab {
  tab = answer(["dobhan"], "2027-03-12")
  tab.click("The family's limits")
  tab.type("Nightly gain", "300")
  expect headline(tab) == "Take the lower loop."
  tab
}

fn is_waiting_for_limits(tab: BrowserTab) -> Bool {
  not has_plan(tab)
    and shown(tab, ".verdict p").any(words => words.contains("limits couldn't be read"))
    and tab.is_visible("Nightly gain")
    and tab.is_enabled("Use our usual limits")
}

test "limits that can't be read aren't swapped for the usual ones, however often it's reloaded" {
  tab = at_dobhan()
  tab.store(:local, "limits", "damaged")
  for _ in 0..2 {
    reopen(tab)
    expect is_waiting_for_limits(tab)
  }
}

test "setting one limit brings the plan back, and leaves the sliders open" {
  tab = at_dobhan()
  tab.store(:local, "limits", "damaged")
  reopen(tab)
  tab.type("Nightly gain", "300")
  expect tab.is_visible("Nightly gain") and shown(tab, ".limits .alert").is_empty()
  for _ in 0..2 {
    expect headline(tab) == "Take the lower loop."
    expect shown(tab, ".reason")[0].starts_with("The pass needs at least 12 days")
    reopen(tab)
  }
}

test "no slider moves from under the finger as the notice goes" {
  set_time_limit(120s)
  tab = at_dobhan()
  tab.store(:local, "limits", "damaged")
  tab.resize(360, 2400)
  expect not tab.overflows_horizontally(css("html"))
  before = tab.bounding_box("Nightly gain")
  tab.type("Nightly gain", "300")
  expect tab.bounding_box("Nightly gain") == before
}

test "choosing the usual limits brings the plan back, and they're kept if they can be saved" {
  is_full = each(false, true)
  tab = at_dobhan()
  tab.store(:local, "limits", "damaged")
  reopen(tab)
  tab.set_storage_full(is_full)
  tab.click("Use our usual limits")
  expect headline(tab) == "Go on to Sallaghari."
  expect shown(tab, ".reason")[0].starts_with("The pass needs at least 9 days")
  reopen(tab)
  expect if is_full { is_waiting_for_limits(tab) } else { has_plan(tab) }
}

test "two open tabs both wait for lost limits, until either sets them" {
  (tab, other) = (at_dobhan(), open_tab("/"))
  other.click("All well")
  for _ in 0..2 {
    other.click("The family's limits")
    tab.store(:local, "limits", "damaged")
    expect is_waiting_for_limits(tab) and is_waiting_for_limits(other)
    other.click("Use our usual limits")
    expect has_plan(tab) and has_plan(other)
  }
}

test "clearing for the next guest doesn't get round lost limits" {
  tab = at_dobhan()
  tab.store(:local, "limits", "")
  reopen(tab)
  tab.click("Clear for the next guest")
  expect shown(tab, ".limits .alert")[0].starts_with("The saved limits couldn't be read")
  tab.click("Ask for Ingrid")
  tab.click("All well")
  expect is_waiting_for_limits(tab)
}

test "the help screen doesn't wait for the limits" {
  tab = at_dobhan()
  tab.store(:local, "limits", "damaged")
  tab.reload()
  tab.click("Someone is ill")
  expect directions(tab) == "There is a health post here in Dobhan."
}

// Some of these are still JSON, with a limit's name misspelled or gone.
test "whatever is cut from the saved limits, a plan is made with the family's or not at all" {
  set_time_limit(480s)
  tab = at_dobhan()
  tab.type("Gain between rests", "600")
  tab.type("Hours a day", "6")
  saved = tab.stored(:local, "limits") else panic("nothing was saved")
  for from in 0..saved.size {
    for to in [from + 1, saved.size - 1, saved.size] {
      tab.store(:local, "limits", saved[..from] + saved[to..])
      reopen(tab)
      if is_waiting_for_limits(tab) { continue }
      tab.click("The family's limits")
      expect shown(tab, ".limits b") == ["300 m", "600 m", "6 hours"] and has_plan(tab)
    }
  }
}
