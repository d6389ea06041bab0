import test_tabs { open_tab }
import ./evening { headline, shown }

with test_tabs

test "the three guests get three different answers, once they've said that they're well" {
  tab = open_tab("/")
  for (name, summary) in [
    ("Ingrid", "The pass fits"),
    ("Tomás", "The pass fits, after a rest"),
    ("Mei", "The pass doesn't fit"),
  ] {
    tab.click("Ask for {name}")
    expect headline(tab) == "First, how is everyone?" and tab.is_focused("All well")
    tab.click("All well")
    expect shown(tab, ".verdict .eyebrow") == [summary]
    tab.click("Clear for the next guest")
  }
}

test "a guest's walking times come with them" {
  tab = open_tab("/")
  tab.click("Ask for Mei")
  expect (tab.value("Your time today"), tab.value("Your time yesterday")) == ("195", "315")
}

test "the other guests aren't offered once there are answers to lose" {
  tab = open_tab("/")
  expect tab.is_visible("Ask for Mei")
  tab.type("Tonight", "phedi")
  expect not tab.is_visible("Ask for Mei")
}
