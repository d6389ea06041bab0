// News that was saved and can't be read, and the help screen, which takes no notice of any news.
import test_tabs { BrowserTab, css, open_tab }
import ./evening {
  answer, close_pass, fill_lodge, has_plan, headline, night_label, reopen, set_flight, shown,
  up_to_phedi, withdraw,
}

with test_tabs

const no_news = "Confirm that there's no news"

fn is_waiting_for_news(tab: BrowserTab) -> Bool {
  not has_plan(tab)
    and shown(tab, ".verdict p").any(words => words.contains("news couldn't be read"))
    and tab.is_visible(no_news)
    and tab.is_visible("Add the notice")
}

fn with_damaged_news() -> BrowserTab {
  tab = answer(up_to_phedi, "2027-03-08")
  close_pass(tab, 2, 3)
  tab.store(:local, "news", "damaged")
  tab
}

test "the way to help ignores a full lodge and damaged news, which only stops the plan" {
  tab = open_tab("/")
  tab.type("Tonight", "phedi")
  tab.click("Someone is ill")
  usual = tab.screen()
  expect shown(tab, ".directions p")[1]
    .starts_with("From Phedi, there is a health post at Nilo Tal")
  withdraw(tab)

  fill_lodge(tab, "nilo_tal", 1, 3)
  tab.click("Someone is ill")
  expect tab.screen() == usual
  tab.store(:local, "news", "damaged")
  tab.reload()
  expect tab.screen() == usual

  withdraw(tab)
  tab.click("All well")
  for nights_ago, lodge in up_to_phedi { tab.type(night_label(nights_ago), lodge) }
  set_flight(tab, "2027-03-08")
  expect is_waiting_for_news(tab)
  tab.reload()
  expect shown(tab, ".news .alert")[0].starts_with("The saved news couldn't be read.")
  tab.click("All well")
  expect is_waiting_for_news(tab)

  tab.click(no_news)
  for _ in 0..2 {
    expect headline(tab) == "Go on to Chiso Pani."
    reopen(tab)
  }
}

test "adding a notice brings the plan back in every tab, and leaves the form open" {
  (tab, other) = (with_damaged_news(), open_tab("/"))
  other.click("All well")
  expect is_waiting_for_news(tab) and is_waiting_for_news(other)
  close_pass(other, 2, 3)
  expect other.is_visible("Add the notice") and not other.is_visible(no_news)
  for open in [tab, other] { expect headline(open) == "Wait here at Phedi." }
}

test "lost limits are asked for before lost news, and both stay unfolded once they're given" {
  tab = answer(up_to_phedi, "2027-03-08")
  for slot in ["limits", "news"] { tab.store(:local, slot, "damaged") }
  expect headline(tab) == "What are the family's limits?"
  tab.click("Use our usual limits")
  expect headline(tab) == "Is there news from the trail?"
  close_pass(tab, 2, 3)
  expect headline(tab) == "Wait here at Phedi."
  expect tab.is_visible("Nightly gain") and tab.is_visible("Add the notice")
}

test "a refused notice, the limits and clearing for the next guest don't get round lost news" {
  tab = with_damaged_news()
  close_pass(tab, 5, 4)
  tab.click("The family's limits")
  tab.type("Hours a day", "9")
  tab.click("Clear for the next guest")
  tab.click("Ask for Ingrid")
  reopen(tab)
  expect is_waiting_for_news(tab)
}

test "a tab that hasn't yet heard of a new notice can't erase it by confirming that there's none" {
  other = open_tab("/", browser: "other")
  close_pass(other, 2, 3)
  tab = with_damaged_news()
  tab.store(:local, "news", other.stored(:local, "news"), is_heard: false)
  tab.click(no_news)
  expect headline(tab) == "Wait here at Phedi."
}

test "removing a notice doesn't pass off news that has just been damaged as none" {
  tab = answer(up_to_phedi, "2027-03-08")
  close_pass(tab, 2, 3)
  tab.store(:local, "news", "damaged", is_heard: false)
  tab.click(css(".news li button"))
  reopen(tab)
  expect is_waiting_for_news(tab)
}

test "if storage is full, a notice counts until a reload, and then the news is still lost" {
  tab = with_damaged_news()
  tab.set_storage_full(true)
  close_pass(tab, 2, 3)
  expect headline(tab) == "Wait here at Phedi."
  reopen(tab)
  expect is_waiting_for_news(tab)
}
