// Nobody is reminded of advice that was given before a report of illness, whatever happens between.
import test_tabs { BrowserTab, css, open_tab }
import ./evening {
  answer, at_seto_gompa, close_pass, due_a_rest, fill_lodge, has_only_the_question, has_plan,
  headline, next_morning, pass_midnight, recover, reminded, reopen, shown, up_to_phedi, withdraw,
}

with test_tabs

test "the reminder waits for All well, and isn't shown to anyone who is or has been ill" {
  tab = answer(at_seto_gompa, "2027-03-15")
  pass_midnight([tab])
  expect shown(tab, ".counsel h2") == ["First, how is everyone?"]
  tab.click("All well")
  expect tab.screen().contains("Today you")
  tab.click("Someone is ill")
  expect not tab.screen().contains("Today you")
  recover(tab)
  expect has_only_the_question(tab)
}

test "someone who went down ill in the night isn't sent on from the bed that they left" {
  tab = answer(at_seto_gompa, "2027-03-15")
  tab.click("Someone is ill")
  tab.type("Where are you now?", "dobhan")
  pass_midnight([tab])
  recover(tab)
  expect shown(tab, ".counsel h2") == ["Where did you sleep on Mon Mar 1?"]
  tab.click(each("Change to Dobhan", "Keep Seto Gompa"))
  expect has_only_the_question(tab)
}

test "someone who went down ill after midnight has no reminder, after a reload or in a second tab" {
  tab = answer(up_to_phedi, "2027-03-08")
  pass_midnight([tab])
  tab.click("Someone is ill")
  tab.click("Breathless while resting")
  tab.type("Where are you now?", "nilo_tal")
  recover(tab)
  expect has_only_the_question(tab) and tab.value("Last night") == "phedi"
  reopen(tab)
  other = open_tab("/")
  other.click("All well")
  for open in [tab, other] {
    expect has_only_the_question(open) and open.value("Last night") == "phedi"
  }
}

test "someone who was ill all night, and stayed where they were, has no reminder" {
  tab = answer(up_to_phedi, "2027-03-08")
  tab.click("Someone is ill")
  tab.click("Confused or hard to wake")
  pass_midnight([tab])
  recover(tab)
  expect has_only_the_question(tab)
}

test "a report with no symptom and no place cancels advice to rest or to wait" {
  is_waiting = each(true, false)
  tab = answer(if is_waiting { up_to_phedi } else { due_a_rest }, "2027-03-14")
  if is_waiting { close_pass(tab, 2, 8) }
  expect headline(tab)
    == if is_waiting { "Wait here at Phedi." } else { "Rest here at Nak Kharka." }
  pass_midnight([tab])
  tab.click("Someone is ill")
  recover(tab)
  expect has_only_the_question(tab)
}

test "a plan that's given after the withdrawal gets its reminder" {
  tab = answer(up_to_phedi, "2027-03-08")
  tab.click("Someone is ill")
  recover(tab)
  expect headline(tab) == "Go on to Chiso Pani."
  next_morning(tab)
  expect reminded(tab)[0] == "Today you walk to Chiso Pani."
}

test "Undo brings back advice that was given after the withdrawal" {
  tab = answer(up_to_phedi, "2027-03-08")
  tab.click("Someone is ill")
  recover(tab)
  expect has_plan(tab)
  tab.click("Clear for the next guest")
  tab.click("Undo")
  next_morning(tab)
  expect reminded(tab)[0] == "Today you walk to Chiso Pani."
}

test "Undo brings back the answers, but not advice from before a report in any tab" {
  (tab, other) = (answer(at_seto_gompa, "2027-03-15"), open_tab("/"))
  pass_midnight([tab, other])
  tab.click("Clear for the next guest")
  (reporting, is_undone_first) = (each(tab, other), each(true, false))
  reporting.click("Someone is ill")
  if is_undone_first { tab.click("Undo") }
  withdraw(reporting)
  if not is_undone_first { tab.click("Undo") }
  tab.click("All well")
  expect tab.value("Last night") == "seto_gompa"
  expect has_only_the_question(tab)
}

test "a tab that missed both a report and its withdrawal brings back no advice" {
  is_undo = each(true, false)
  tab = answer(at_seto_gompa, "2027-03-15")
  if is_undo { tab.click("Clear for the next guest") }
  other = open_tab("/", browser: "other")
  other.store(:local, "answers", tab.stored(:local, "answers"))
  other.click("Someone is ill")
  withdraw(other)

  tab.store(:local, "answers", other.stored(:local, "answers"), is_heard: false)
  if is_undo { tab.click("Undo") } else { fill_lodge(tab, "bhojpatra", 2, 2) }
  pass_midnight([tab, other])
  tab.click("All well")
  expect tab.value("Last night") == "seto_gompa"
  expect has_only_the_question(tab)
}

test "a report that an earlier version saved, or that can't be read, cancels advice too" {
  tab = answer(at_seto_gompa, "2027-03-15")
  tab.store(:unsent, "illness", each(`{"report":{"ill":["confused"]}}`, "damaged"))
  pass_midnight([tab])
  recover(tab)
  expect has_only_the_question(tab)
}

// An event that has no control on the screen at the time is skipped.
type Event = report | go_down | withdraw | say_well | keep_lodge | clear | undo | reload | midnight
type Turns = List<(Bool, Event)> where it.size <= 4

fn press(tab: BrowserTab, button: Str) {
  if tab.is_visible(button) and tab.is_enabled(button) { tab.click(button) }
}

fn is_ill(tab: BrowserTab) -> Bool { tab.is_visible("Nobody is ill now") }

test "there's a reminder just when a plan was shown since the last report" (
  before: Turns,
  after: Turns,
) {
  set_time_limit(120s)
  tabs = [answer(at_seto_gompa, "2027-03-15"), open_tab("/")]
  ending: List<(Bool, Event)> = [
    (true, :withdraw), (true, :undo), (false, :undo), (true, :midnight), (true, :say_well),
    (true, :keep_lodge),
  ]

  var is_advised = true, is_morning = false
  for (is_first, event) in before + [(true, Event.report)] + after + ending {
    tab = tabs[if is_first { 0 } else { 1 }]
    match event {
      :report => press(tab, "Someone is ill")
      :go_down => if is_ill(tab) { tab.type("Where are you now?", "dobhan") }
      :withdraw => if is_ill(tab) { withdraw(tab) }
      :say_well => press(tab, "All well")
      :keep_lodge => press(tab, "Keep Seto Gompa")
      :clear => press(tab, "Clear for the next guest")
      :undo => press(tab, "Undo")
      :reload => tab.reload()
      :midnight => if not is_morning {
        pass_midnight(tabs)
        is_morning = true
      }
    }

    if is_ill(tab) { is_advised = false } else if has_plan(tab) { is_advised = true }
    if not is_advised { expect tabs.all(open => open.count(css(".reminder")) == 0) }
  }

  // Answers that were cleared and not brought back take their advice with them.
  if is_advised and tabs[0].value("Flight date") != "" {
    expect shown(tabs[0], ".reminder h2") == ["Today you walk to Bhojpatra."]
  }
}
