// A page that has just been opened can't know whether a report of illness was lost.
import test_tabs { BrowserTab }
import ./views/evening { answer, has_plan, shown }

with test_tabs

fn is_asking(tab: BrowserTab) -> Bool {
  shown(tab, ".verdict h2") == ["First, how is everyone?"]
    and tab.attribute("All well", "aria-pressed") == "false"
    and not has_plan(tab)
}

test "a reload doesn't bring the plan back for someone whose report couldn't be saved" {
  tab = answer(["seto_gompa", "dobhan"], "2027-03-12")
  tab.set_storage_full(true)
  tab.click("Someone is ill")
  tab.click("Confused or hard to wake")
  expect shown(tab, "h2") == ["Go down now, and get help."]
  tab.reload()
  expect is_asking(tab)
}
