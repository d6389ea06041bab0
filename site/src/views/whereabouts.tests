// Someone who is ill says where they are, and later withdraws the report.
import test_tabs { BrowserTab, css, open_tab }
import ../rules/trail { Place }
import ./evening { answer, has_plan, night_label, pass_midnight, shown, withdraw }

with test_tabs

fn recover(tab: BrowserTab) {
  withdraw(tab)
  tab.click("All well")
}

fn headline(tab: BrowserTab) -> Text { shown(tab, ".verdict h2").join("") }

fn directions(tab: BrowserTab) -> Text { shown(tab, ".directions p").last() else "" }

test "a look at the way down from another lodge keeps today's walking time" {
  tab = answer(["seto_gompa", "dobhan"], "2027-03-12")
  tab.type("Your time today", "375")
  tab.click("Someone is ill")
  tab.type("Where are you now?", "sallaghari")
  expect directions(tab).starts_with("From Sallaghari, there is a health post at Dobhan")
  tab.type("Where are you now?", "seto_gompa")
  recover(tab)
  expect headline(tab) == "Take the lower loop."
  expect tab.value("Your time today") == "375"
}

type Spot = Place where it is :seto_gompa | :bhojpatra | :nak_kharka
type Event = choose_in_list(Spot) | choose_on_mountain(Spot) | reload | next_day
type Turns = List<(Bool, Event)> where it.size <= 5

test "wherever they say they are, the nights stay, and one in doubt stops the plan" (turns: Turns) {
  set_time_limit(120s)
  tabs = [answer(["nak_kharka", "seto_gompa", "dobhan"], "2027-03-30"), open_tab("/")]
  tabs[0].type("Your time today", "285")
  tabs[0].click("Someone is ill")

  // Where they last said that they were on each day. Only the first night has a lodge.
  var places: List<Place?> = [Place.nak_kharka]
  for (is_first, event) in turns {
    tab = tabs[if is_first { 0 } else { 1 }]
    match event {
      :choose_in_list(place) => tab.type("Where are you now?", place.name)
      :choose_on_mountain(place) => tab.click(css(".{place.name} .name"))
      :reload => tab.reload()
      :next_day => {
        pass_midnight(tabs)
        places.push(none)
      }
    }

    today = places.size - 1
    if event is :choose_in_list(place) | :choose_on_mountain(place) { places[today] = place }
    for open in tabs {
      expect open.value("Where are you now?") == (places[today]?.name else "")
    }
  }

  (tab, days) = (tabs[0], places.size - 1)
  recover(tab)
  expect List.filled_by(days + 3, nights_ago => tab.value(night_label(nights_ago)))
    == List.filled(days, Text("")) + ["nak_kharka", "seto_gompa", "dobhan"]
  expect shown(tab, ".pace") == ["You take 6% longer than we do, and we'll plan for that."]

  for nights_ago in 0..days { tab.type(night_label(nights_ago), "nak_kharka") }
  expect has_plan(tab) == (places[0] == :nak_kharka)
}
