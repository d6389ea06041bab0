import test_tabs { css, open_tab, wait }
import ./evening { answer, headline, is_stopped, night_label, shown, watch_midnight }

with test_tabs

test "each night that's answered opens the one before it" {
  tab = open_tab("/")
  expect shown(tab, ".nights label span") == ["Tonight"]
  tab.type("Tonight", "bhojpatra")
  tab.type("Last night", "seto_gompa")
  expect shown(tab, ".nights label span") == ["Tonight", "Last night", "2 nights ago"]
  tab.type("Last night", "")
  expect shown(tab, ".nights label span") == ["Tonight", "Last night"]
}

test "someone who has lived high up for weeks gets a plan once the list is full" {
  tab = answer(List.filled(20, "nilo_tal"), "2027-03-20")
  expect headline(tab) == "And the night before that?"
  tab.type(night_label(20), "nilo_tal")
  expect headline(tab) == "Go on to Dhunga Odar."
}

test "walking times give a pace, and a rest day has no walk to time" {
  tab = answer(["bhojpatra", "seto_gompa", "seto_gompa", "dobhan"], "2027-03-12")
  expect shown(tab, ".walk span") == ["+270 m, 2 h 30 for us", "+490 m, 4 h 15 for us"]
  expect shown(tab, ".pace") == ["Until you time a walk, we'll take it that you walk as we do."]
  tab.type("Your time today", "150")
  expect shown(tab, ".pace") == ["You walk just as we do."]

  // That makes 450 minutes against the family's 405.
  tab.type("Your time 2 days ago", "300")
  expect shown(tab, ".pace") == ["You take 12% longer than we do, and we'll plan for that."]
  tab.type("Your time 2 days ago", "210")
  expect shown(tab, ".pace") == ["You take 11% less time than we do, and we'll plan for that."]
  tab.type("Your time 2 days ago", "60")
  expect shown(tab, ".pace") == ["You're quick, but we won't count on more than 20% off our times."]
}

test "a time doesn't stay with a walk that has changed" {
  tab = answer(["bhojpatra", "seto_gompa"], "2027-03-12")
  tab.type("Your time today", "300")
  tab.type("Last night", "sallaghari")
  expect tab.value("Your time today") == ""
}

test "the flight moves a day at a time, but not into the past" {
  tab = open_tab("/")
  tab.click("Fly a day later")
  tab.click("Fly a day later")
  expect tab.value("Flight date") == "2027-03-03"
  tab.click("Fly a day earlier")
  tab.click("Fly a day earlier")
  expect tab.value("Flight date") == "2027-03-02"
}

test "answers outlast a reload, and tonight becomes last night" {
  tab = answer(["bhojpatra"], "2027-03-12")
  tab.reload()
  expect (tab.value("Tonight"), tab.value("Flight date")) == ("bhojpatra", "2027-03-12")
  watch_midnight([tab])
  expect (tab.value("Tonight"), tab.value("Last night")) == ("", "bhojpatra")
  expect tab.attribute("All well", "aria-pressed") == "false"
}

// Otherwise the list that was "Tonight" would take the rest of their keys as "Last night".
test "a choice that's under way when the date changes doesn't pass to another night" {
  label = each("Tonight", "Last night", "Your time today")
  tab = answer(["bhojpatra", "seto_gompa"], "2027-03-12")
  tab.hide()
  wait(Clock.now().round_down(24h) + 24h - 2s - Clock.now())
  tab.show()
  tab.focus(label)
  expect tab.count(css(".nights select:focus")) == 1
  wait(3s)
  expect tab.value("Last night") == "bhojpatra" and tab.count(css(".nights select:focus")) == 0
}

test "Undo brings back the cleared answers, and asks about health again" {
  tab = answer(["bhojpatra"], "2027-03-12")
  tab.click("Clear for the next guest")
  expect (tab.value("Tonight"), tab.value("Flight date")) == ("", "")
  tab.click("All well")
  tab.click("Undo")
  expect (tab.value("Tonight"), tab.value("Flight date")) == ("bhojpatra", "2027-03-12")
  expect tab.attribute("All well", "aria-pressed") == "false"
}

test "Undo doesn't take back a report of illness" {
  tab = answer(["dobhan"], "2027-03-20")
  tab.click("Clear for the next guest")
  tab.click("Someone is ill")
  tab.click("Undo")
  expect is_stopped(tab)
}

test "Undo doesn't move someone who is ill to the last guest's lodge" {
  tab = answer(["dobhan"], "2027-03-20")
  tab.click("Clear for the next guest")
  tab.click("Someone is ill")
  tab.type("Where are you now?", "phedi")
  expect not tab.is_visible("Undo")
  expect tab.value("Where are you now?") == "phedi"
}

type Given = a_lodge | a_flight | a_visitor

test "Undo never takes away an answer that was given since, in any tab" {
  given: Given = each(:a_lodge, :a_flight, :a_visitor)
  is_same_tab = each(true, false)
  (tab, other) = (answer(["bhojpatra"], "2027-03-12"), open_tab("/"))
  tab.click("Clear for the next guest")
  expect tab.is_visible("Undo")
  next = if is_same_tab { tab } else { other }
  match given {
    :a_lodge => next.type("Tonight", "phedi")
    :a_flight => next.click("Fly a day later")
    :a_visitor => next.click("Ask for Ingrid")
  }

  answers = (next.value("Tonight"), next.value("Flight date"))
  if tab.is_visible("Undo") { tab.click("Undo") }
  expect (next.value("Tonight"), next.value("Flight date")) == answers
}

test "a tab that hasn't yet heard of new answers can't write over them" {
  other = open_tab("/", browser: "other")
  other.type("Tonight", "phedi")
  for button in ["Undo", "Ask for Mei"] {
    tab = answer(["dobhan"], "2027-03-20")
    tab.click("Clear for the next guest")
    tab.store(:local, "answers", other.stored(:local, "answers"), is_heard: false)
    tab.click(button)
    expect tab.value("Tonight") == "phedi"
    tab.store(:local, "answers", none)
    tab.close()
  }
}
