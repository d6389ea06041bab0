import test_tabs { BrowserTab, open_tab }
import ./views/evening { answer, shown }

with test_tabs

fn is_stopped(tab: BrowserTab) -> Bool { shown(tab, "h2") == ["Go no higher. Get help."] }

fn is_emergency(tab: BrowserTab) -> Bool { shown(tab, "h2") == ["Go down now, and get help."] }

fn is_asking(tab: BrowserTab) -> Bool { shown(tab, ".verdict h2") == ["First, how is everyone?"] }

fn withdraw(tab: BrowserTab) {
  tab.click("Nobody is ill now")
  tab.click("Withdraw the report")
}

test "the report and its symptoms outlast answers that are damaged or gone" {
  tab = answer(["dobhan"], "2027-03-20")
  tab.click("Someone is ill")
  tab.click("Confused or hard to wake")
  answers = tab.stored(:local, "answers") else panic("nothing was saved")
  on_the_pass = answers.replace("dobhan", "lungta_la")
  damages: List<Text?> = [on_the_pass, answers.replace("}", ""), "", none]
  for damaged in damages {
    tab.store(:local, "answers", damaged)
    expect is_emergency(tab)
    tab.reload()
    expect is_emergency(tab)
  }
}

test "a report that is itself damaged stands until it's withdrawn" {
  tab = open_tab("/")
  for damaged in ["", `{"report":{"ill":["head`, `{"report":{"ill":["hiccups"]}}`] {
    tab.store(:unsent, "illness", damaged)
    tab.reload()
    expect is_stopped(tab)
    withdraw(tab)
    tab.reload()
    expect is_asking(tab)
  }
}

test "a report that an earlier version saved among the answers is kept, and saved apart" {
  tab = open_tab("/")
  tab.store(:local, "answers", `{"health":{"report":{"ill":["confused"]}},"diary":{"nights":{}}}`)
  expect is_emergency(tab)
  tab.reload()
  tab.store(:local, "answers", "")
  expect is_emergency(tab)
}

test "a report from a tab that still runs an earlier version can be added to, and withdrawn" {
  tab = open_tab("/")
  tab.store(:local, "answers", `{"health":{"report":{"ill":["confused"]}}}`)
  tab.click("Headache")
  expect is_emergency(tab) and tab.is_checked("Headache")
  withdraw(tab)
  tab.reload()
  expect is_asking(tab)
}

test "a report that couldn't be saved outlasts what another tab saves later" {
  (tab, other) = (answer(["dobhan"], "2027-03-20"), open_tab("/"))
  tab.set_storage_full(true)
  tab.click("Someone is ill")
  tab.set_storage_full(false)
  other.click("Clear for the next guest")
  other.click("All well")
  expect is_stopped(tab)
}

test "a withdrawal reaches other tabs, and keeps the diary" {
  (tab, other) = (answer(["dobhan"], "2027-03-20"), open_tab("/"))
  other.click("Someone is ill")
  withdraw(tab)
  expect is_asking(tab) and is_asking(other)
  expect other.value("Tonight") == "dobhan"
}
