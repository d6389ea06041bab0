// Someone who is ill says where they are, and later withdraws the report.
import test_tabs { BrowserTab, css, open_tab }
import ../rules/trail { Place }
import ./evening {
  answer, at_seto_gompa, directions, due_a_rest, has_plan, headline, night_label, open_news,
  pass_midnight, recover, said, shown, withdraw,
}

with test_tabs

test "a look at the way down from another lodge keeps today's walking time" {
  tab = answer(at_seto_gompa, "2027-03-12")
  tab.type("Your time today", "375")
  tab.click("Someone is ill")
  tab.type("Where are you now?", "sallaghari")
  expect directions(tab).starts_with("From Sallaghari, there is a health post at Dobhan")
  tab.type("Where are you now?", "seto_gompa")
  recover(tab)
  expect headline(tab) == "Take the lower loop."
  expect tab.value("Your time today") == "375"
}

// Tonight's lodge is Nak Kharka, but they've said that they're at Seto Gompa.
fn gone_down() -> BrowserTab {
  tab = answer(due_a_rest, "2027-03-14")
  tab.click("Someone is ill")
  tab.click(css(".seto_gompa .name"))
  tab
}

fn is_asking_about_march_1(tab: BrowserTab) -> Bool {
  headline(tab).ends_with(" on Mon Mar 1?") and not has_plan(tab)
}

fn days_needed(needed: Int, left: Int) -> List<Text> {
  ["The pass needs at least {needed} days with the spare one, and you have {left}."]
}

test "the directions and the picture start from the place that was chosen" {
  tab = gone_down()
  expect directions(tab) == "There is a health post here in Seto Gompa."
  tab.click(css(".sallaghari .name"))
  tab.click(css(".lungta_la .name"))
  expect tab.attribute(css(".route"), "points") == "298,274 255,301"
  expect shown(tab, ".tonight .name") == ["Sallaghari"]
  expect shown(tab, ".slept .name") == ["Dobhan", "Seto Gompa", "Nak Kharka"]
}

test "the list's blank line isn't a place, and takes none back" {
  tab = gone_down()
  tab.type("Where are you now?", "")
  expect tab.value("Where are you now?") == "seto_gompa"
  recover(tab)
  expect is_asking_about_march_1(tab)
}

test "a night in doubt is asked about, after a reload too, and its lodge can be kept" {
  tab = gone_down()
  withdraw(tab)
  expect headline(tab) == "First, how is everyone?"
  tab.click("All well")
  expect said(tab) == [
    "The family asks",
    "Where are you sleeping on Mon Mar 1?",
    "You gave Nak Kharka for that night, but while someone was ill you said that you were at "
      + "Seto Gompa.",
  ]

  tab.reload()
  tab.click("All well")
  expect is_asking_about_march_1(tab)
  tab.click("Keep Nak Kharka")
  expect headline(tab) == "Rest here at Nak Kharka."
  expect shown(tab, ".reason") == days_needed(7, 12)
}

test "someone who did go down is planned for from there" {
  tab = gone_down()
  recover(tab)
  tab.click("Change to Seto Gompa")
  expect headline(tab) == "Go on to Bhojpatra."
  expect shown(tab, ".today")[0].starts_with("Today, Mon Mar 1, counts as a rest day")
  expect shown(tab, ".reason") == days_needed(8, 12)
}

test "a doubt outlasts midnight, and tonight's lodge doesn't settle it" {
  (button, needed) = each(("Change to Seto Gompa", 7), ("Keep Nak Kharka", 6))
  tab = gone_down()
  pass_midnight([tab])
  recover(tab)
  tab.type("Tonight", "nak_kharka")
  expect headline(tab) == "Where did you sleep on Mon Mar 1?" and not has_plan(tab)
  tab.click(button)
  expect headline(tab) == "Go on to Nilo Tal."
  expect shown(tab, ".reason") == days_needed(needed, 11)
}

fn say_elsewhere(tab: BrowserTab, lodge: Place) {
  expect tab.is_disabled("Confirm") and tab.is_visible("Choose the lodge, and then press Confirm.")
  tab.type("Somewhere else", lodge.name)
  tab.click("Confirm {lodge.title}")
}

type Reply = keep | change | elsewhere | by_hand

test "keeping the lodge keeps its time, and any other answer changes the night as usual" {
  reply: Reply = each(:keep, :change, :elsewhere, :by_hand)
  tab = answer(due_a_rest, "2027-03-14")
  tab.type("Your time today", "285")
  tab.click("Someone is ill")
  tab.type("Where are you now?", "bhojpatra")
  recover(tab)
  match reply {
    :keep => tab.click("Keep Nak Kharka")
    :change => tab.click("Change to Bhojpatra")
    :elsewhere => say_elsewhere(tab, :sallaghari)
    :by_hand => tab.type("Tonight", "sallaghari")
  }

  (lodge, time) = match reply {
    :keep => ("nak_kharka", "285")
    :change => ("bhojpatra", "")
    :elsewhere | :by_hand => ("sallaghari", "")
  }

  expect (tab.value("Tonight"), tab.value("Your time today")) == (lodge, time) and has_plan(tab)

  // Their answer is newer than the place that they chose.
  tab.click("Someone is ill")
  expect tab.value("Where are you now?") == lodge
}

test "confirming the night's own lodge under Somewhere else keeps its walking time" {
  tab = answer(at_seto_gompa, "2027-03-12")
  tab.type("Your time today", "375")
  tab.click("Someone is ill")
  tab.type("Where are you now?", "sallaghari")
  recover(tab)
  say_elsewhere(tab, :seto_gompa)
  expect tab.value("Your time today") == "375" and headline(tab) == "Take the lower loop."
}

// It's March 2, and they're asked whether last night was at Dhunga Odar or Seto Gompa.
fn asked_about_last_night() -> BrowserTab {
  tab = answer(["dhunga_odar", "nak_kharka", "seto_gompa", "dobhan"], "2027-03-15")
  tab.click("Someone is ill")
  tab.type("Where are you now?", "seto_gompa")
  pass_midnight([tab])
  recover(tab)
  tab.type("Tonight", "dhunga_odar")
  tab
}

test "the first key in Somewhere else isn't the answer" {
  set_time_limit(120s)
  tab = asked_about_last_night()
  tab.focus("Somewhere else")
  for key in ["down", "n", "i", "l", "o"] {
    tab.press(key)
    expect is_asking_about_march_1(tab) and tab.value("Last night") == "dhunga_odar"
  }

  tab.press("tab")
  expect tab.is_focused("Confirm Nilo Tal")
  tab.press("enter")
  expect tab.value("Last night") == "nilo_tal" and headline(tab) == "Rest here at Dhunga Odar."
  expect shown(tab, ".tomorrow")[0].contains("1,390 m")
}

// The arrow keys pass over every lodge on the way to another, and each is a change to the list.
test "the arrow keys reach every lodge in every list of them, and the list stays" {
  set_time_limit(120s)
  label = each("Somewhere else", "Tonight", "Last night", "Where are you now?", "Which lodge?")
  tab = asked_about_last_night()
  if label == "Where are you now?" { tab.click("Someone is ill") }
  if label == "Which lodge?" {
    open_news(tab)
    tab.click("A lodge is full")
  }

  before = tab.stored(:local, "answers")
  tab.press_in(label, "end")
  var reached = Set.of([tab.value(label)])
  for _ in 0..Place.all.size {
    tab.press("up")
    reached.add(tab.value(label))
    expect tab.is_focused(label)
    if label == "Somewhere else" {
      expect is_asking_about_march_1(tab) and tab.stored(:local, "answers") == before
    }
  }

  for lodge in Place.all.filter(place => place.is_lodge()) {
    expect reached.has(lodge.name) or (label == "Which lodge?" and lodge == :hawa_tar)
  }
}

test "each night in doubt is asked about in turn" {
  tab = gone_down()
  pass_midnight([tab])
  recover(tab)
  tab.type("Tonight", "bhojpatra")
  tab.click("Someone is ill")
  tab.type("Where are you now?", "dobhan")
  recover(tab)
  expect is_asking_about_march_1(tab)
  say_elsewhere(tab, :sallaghari)
  expect headline(tab) == "Where are you sleeping on Tue Mar 2?" and not has_plan(tab)
  expect tab.value("Somewhere else") == ""
  tab.click("Change to Dobhan")
  expect headline(tab) == "Go on to Sallaghari."
}

test "clearing for the next guest clears a doubt, and Undo puts it back" {
  tab = gone_down()
  recover(tab)
  tab.click("Clear for the next guest")
  tab.click("All well")
  expect headline(tab) == "Where are you sleeping tonight?" and tab.is_visible("Ask for Mei")
  tab.click("Undo")
  tab.click("All well")
  expect is_asking_about_march_1(tab)
}

test "a place outlasts a reload, and a night with no lodge is asked for as usual" {
  tab = open_tab("/")
  tab.click("Someone is ill")
  tab.type("Where are you now?", "phedi")
  tab.reload()
  expect directions(tab).starts_with("From Phedi, there is a health post at Nilo Tal")
  recover(tab)
  expect headline(tab) == "Where are you sleeping tonight?" and tab.value("Tonight") == ""
  tab.type("Tonight", "nilo_tal")
  expect headline(tab) == "And the night before that?"
}

type Spot = Place where it is :seto_gompa | :bhojpatra | :nak_kharka
type Event = choose_in_list(Spot) | choose_on_mountain(Spot) | reload | next_day
type Turns = List<(Bool, Event)> where it.size <= 5

test "wherever they say they are, the nights stay, and one in doubt stops the plan" (turns: Turns) {
  set_time_limit(120s)
  tabs = [answer(due_a_rest, "2027-03-30"), open_tab("/")]
  tabs[0].type("Your time today", "285")
  tabs[0].click("Someone is ill")

  // Where they last said that they were on each day. Only the first night has a lodge.
  var places: List<Place?> = [Place.nak_kharka]
  for (is_first, event) in turns {
    tab = tabs[if is_first { 0 } else { 1 }]
    match event {
      :choose_in_list(place) => tab.type("Where are you now?", place.name)
      :choose_on_mountain(place) => tab.click(css(".{place.name} .name"))
      :reload => tab.reload()
      :next_day => {
        pass_midnight(tabs)
        places.push(none)
      }
    }

    today = places.size - 1
    if event is :choose_in_list(place) | :choose_on_mountain(place) { places[today] = place }
    for open in tabs {
      expect open.value("Where are you now?") == (places[today]?.name else "")
    }
  }

  (tab, days) = (tabs[0], places.size - 1)
  recover(tab)
  expect List.filled_by(days + 3, nights_ago => tab.value(night_label(nights_ago)))
    == List.filled(days, Text("")) + ["nak_kharka", "seto_gompa", "dobhan"]
  expect shown(tab, ".pace") == ["You take 6% longer than we do, and we'll plan for that."]

  for nights_ago in 0..days { tab.type(night_label(nights_ago), "nak_kharka") }
  expect has_plan(tab) == (places[0] == :nak_kharka)
}
