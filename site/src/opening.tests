// A page that has just been opened can't know whether a report of illness was lost.
import test_tabs { BrowserTab, open_tab }
import ./views/evening {
  answer, at_seto_gompa, has_plan, headline, is_asking_about_health, is_emergency, pass_midnight,
  withdraw,
}

with test_tabs

test "a reload doesn't bring the plan back for someone whose report couldn't be saved" {
  tab = answer(at_seto_gompa, "2027-03-12")
  tab.set_storage_full(true)
  tab.click("Someone is ill")
  tab.click("Confused or hard to wake")
  expect is_emergency(tab)
  tab.reload()
  expect is_asking_about_health(tab)
}

test "a reload or a second tab asks again, and one press brings the plan back" {
  first = answer(at_seto_gompa, "2027-03-12")
  is_reload = each(true, false)
  if is_reload { first.reload() }
  tab = if is_reload { first } else { open_tab("/") }
  expect is_asking_about_health(tab)
  expect is_reload or has_plan(first)
  expect (tab.value("Tonight"), tab.value("Last night")) == ("seto_gompa", "dobhan")
  expect tab.value("Flight date") == "2027-03-12"
  tab.click("All well")
  expect headline(tab) == "Go on to Bhojpatra."
}

type Event = say_well | reload | open_anew | report_and_withdraw | clear_and_undo | next_day
type Turns = List<(Bool, Event)> where it.size <= 6

test "each tab asks until it's told itself, and again when any tab has cause to" (turns: Turns) {
  set_time_limit(120s)
  var tabs = [answer(["dobhan"], "2027-03-20"), open_tab("/")]
  var was_told = [true, false], is_well = true
  for (is_first, event) in turns {
    at = if is_first { 0 } else { 1 }
    tab = tabs[at]
    match event {
      :say_well => tab.click("All well")
      :reload => tab.reload()
      :open_anew => {
        tab.close()
        tabs[at] = open_tab("/")
      }
      :report_and_withdraw => {
        tab.click("Someone is ill")
        withdraw(tab)
      }
      :clear_and_undo => {
        tab.click("Clear for the next guest")
        tab.click("Undo")
      }
      :next_day => pass_midnight(tabs)
    }

    match event {
      :say_well => (was_told[at], is_well) = (true, true)
      :reload | :open_anew => was_told[at] = false
      else => is_well = false
    }

    for i, open in tabs {
      expect is_asking_about_health(open) == not (was_told[i] and is_well)
    }
  }
}
