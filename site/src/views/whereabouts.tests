// Someone who is ill says where they are, and later withdraws the report.
import test_tabs { BrowserTab }
import ./evening { answer, shown, withdraw }

with test_tabs

fn recover(tab: BrowserTab) {
  withdraw(tab)
  tab.click("All well")
}

fn headline(tab: BrowserTab) -> Text { shown(tab, ".verdict h2").join("") }

fn directions(tab: BrowserTab) -> Text { shown(tab, ".directions p").last() else "" }

test "a look at the way down from another lodge keeps today's walking time" {
  tab = answer(["seto_gompa", "dobhan"], "2027-03-12")
  tab.type("Your time today", "375")
  tab.click("Someone is ill")
  tab.type("Where are you now?", "sallaghari")
  expect directions(tab).starts_with("From Sallaghari, there is a health post at Dobhan")
  tab.type("Where are you now?", "seto_gompa")
  recover(tab)
  expect headline(tab) == "Take the lower loop."
  expect tab.value("Your time today") == "375"
}
