import test_tabs { css }
import ./views/evening { answer }

with test_tabs

test "nothing is cut off, on a phone or on a small laptop" {
  set_time_limit(120s)
  tab = answer(["gurans_danda", "dobhan"], "2027-03-30")
  for width in [360, 700, 1000, 1400] {
    tab.resize(width, 800)
    expect not tab.overflows_horizontally(css("html"))
    expect not tab.overflows_horizontally(css(".schedule"))
  }

  tab.click("Someone is ill")
  tab.resize(360, 800)
  expect not tab.overflows_horizontally(css("html"))
}

test "a printout has the plan and not the questions" {
  set_time_limit(120s)
  tab = answer(["dobhan"], "2027-03-20")
  tab.click("Print")
  expect tab.is_visible("All well")
  tab.set_printing(true)
  expect tab.is_visible("Fly out at dawn") and not tab.is_visible("All well")
}
