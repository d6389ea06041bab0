import test_tabs { BrowserTab, css, open_tab, wait }
import ./evening { answer, at_seto_gompa, close_pass, fill_lodge, open_news, pass_midnight, shown }

with test_tabs

const remove_phedi = "Remove: Phedi is full on Tue\u{a0}Mar\u{a0}2"

fn listed(tab: BrowserTab) -> List<Text> {
  open_news(tab)
  shown(tab, ".news li")
}

fn refusal(tab: BrowserTab) -> Text { shown(tab, ".news form .alert").join("") }

test "a notice with a date out of range, or its dates backwards, is refused with the reason" {
  (first, last, reason) = each(
    ("2027-02-28", "2027-03-02", "The first date can't be before today, Mon Mar 1."),
    (
      "2027-03-02",
      "2027-04-01",
      "A notice can't reach more than 30 days ahead, which is Wed Mar 31.",
    ),
    ("2027-03-05", "2027-03-04", "The last date can't be before the first."),
    ("", "2027-03-04", "Give the first date."),
    ("2027-03-05", "", "Give the last date. It can be the same as the first."),
  )
  tab = open_tab("/")
  open_news(tab)
  tab.type("First date", first)
  tab.type("Last date", last)
  tab.click("Add the notice")
  expect refusal(tab) == reason and listed(tab).is_empty()
  expect (tab.value("First date"), tab.value("Last date")) == (first, last)

  close_pass(tab, 5, 6)
  expect refusal(tab) == "" and listed(tab) == ["The pass is closed from Fri Mar 5 to Sat Mar 6"]
}

test "a full lodge needs a lodge other than Hawa Tar, and a last night" {
  tab = open_tab("/")
  open_news(tab)
  tab.click("Until further notice")
  fill_lodge(tab, "", 2, 3)
  expect refusal(tab) == "Choose the lodge that's full."
  expect tab.count(css(".news option[value=syaubari]")) == 1
  expect tab.count(css(".news option[value=hawa_tar], .news option[value=lungta_la]")) == 0
  fill_lodge(tab, "marpo", 2, 3)
  expect listed(tab) == ["Marpo is full from Tue Mar 2 to Wed Mar 3"]
}

test "notices outlast a reload and clearing, reach other tabs, and go after their last date" {
  (tab, earlier) = (answer(["dobhan"], "2027-03-20"), open_tab("/"))
  close_pass(tab, 1, 1)
  fill_lodge(tab, "phedi", 1, 31)
  both: List<Text> = [
    "The pass is closed on Mon Mar 1",
    "Phedi is full from Mon Mar 1 to Wed Mar 31",
  ]
  expect listed(tab) == both and listed(earlier) == both
  tab.reload()
  later = open_tab("/")
  expect listed(tab) == both and listed(later) == both
  tab.click("Clear for the next guest")
  expect listed(tab) == both and shown(tab, ".news summary") == ["Trail news 2"]

  pass_midnight([tab, earlier, later])
  expect listed(tab) == [both[1]] and listed(earlier) == [both[1]]
  tab.reload()
  expect listed(tab) == [both[1]]
}

test "any one notice can be removed, even if another says the same" {
  tab = open_tab("/")
  close_pass(tab, 9, none)
  for _ in 0..2 { fill_lodge(tab, "phedi", 2, 2) }
  tab.click(css(".news li:nth-child(2) button"))
  expect listed(tab)
    == ["The pass is closed from Tue Mar 9 until further notice", "Phedi is full on Tue Mar 2"]
  tab.click("Remove: The pass is closed from Tue\u{a0}Mar\u{a0}9 until further notice")
  tab.click(remove_phedi)
  tab.reload()
  expect listed(tab).is_empty() and shown(tab, ".news p")[0].starts_with("There's no news")
}

test "a tab that hasn't yet heard of a notice doesn't lose it by adding or removing another" {
  other = open_tab("/", browser: "other")
  close_pass(other, 4, 5)
  fill_lodge(other, "phedi", 2, 2)

  tab = open_tab("/")
  fill_lodge(tab, "phedi", 2, 2)
  tab.store(:local, "news", other.stored(:local, "news"), is_heard: false)
  if each(true, false) {
    fill_lodge(tab, "marpo", 3, 3)
    expect listed(tab) == listed(other) + ["Marpo is full on Wed Mar 3"]
  } else {
    tab.click(remove_phedi)
    expect listed(tab) == listed(other)[..1]
  }
}

test "news changes no night, walking time or pace" {
  tab = answer(at_seto_gompa, "2027-03-20")
  tab.type("Your time today", "285")
  (answers, pace) = (tab.stored(:local, "answers"), shown(tab, ".pace"))
  fill_lodge(tab, "seto_gompa", 1, 5)
  close_pass(tab, 1, none)
  tab.click(css(".news li:first-child button"))

  // Tomorrow's walk is saved with the answers, and is all that changes.
  expected = answers?.replace(`"walk":["bhojpatra",170]`, `"walk":["dobhan",185]`)
  expect tab.stored(:local, "answers") == expected and shown(tab, ".pace") == pace
}
