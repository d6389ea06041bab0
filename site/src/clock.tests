// A clock that jumps is tried in test/clock_jump.mjs.
import test_tabs { open_blank_tab, wait }
import ./views/evening { answer, headline }

with test_tabs

test "the date is brought up to date as soon as the page is looked at again" {
  tab = answer(["dobhan"], "2027-03-20")
  tab.hide()
  wait(24h)
  tab.show()
  expect headline(tab) == "First, how is everyone?"
}

test "days are counted from the guest's own date" {
  tab = open_blank_tab()
  tab.set_time_zone("Pacific/Honolulu")
  tab.visit("/")
  expect tab.is_visible("Today is Sun Feb 28. Planes leave Hawa Tar at dawn.")
}
