import test_tabs { BrowserTab, open_tab }
import ./views/evening {
  answer, is_asking_about_health, is_emergency, is_stopped, pass_midnight, watch_midnight, withdraw,
}

with test_tabs

test "a report of illness outlasts a reload and a night, and reaches other tabs" {
  (tab, other) = (open_tab("/"), open_tab("/"))
  tab.click("Someone is ill")
  expect is_stopped(other)
  watch_midnight([tab, other])
  tab.reload()
  expect is_stopped(tab)
}

test "a report of illness holds even if it can't be saved" {
  tab = open_tab("/")
  tab.click("All well")
  tab.set_storage_full(true)
  tab.click("Someone is ill")
  expect is_stopped(tab)
  tab.type("Where are you now?", "phedi")
  expect is_stopped(tab)
}

test "withdrawing the report has to be confirmed, and then we ask again" {
  tab = open_tab("/")
  tab.click("All well")
  tab.click("Someone is ill")
  tab.click("Nobody is ill now")
  tab.press("escape")
  expect is_stopped(tab)
  tab.click("Nobody is ill now")
  tab.click("Withdraw the report")
  expect tab.attribute("All well", "aria-pressed") == "false"
}

test "a tab that hasn't yet heard of an illness can't overrule it" {
  other = open_tab("/", browser: "other")
  other.click("Someone is ill")
  for button in ["All well", "Clear for the next guest", "Fly a day later"] {
    tab = answer(["dobhan"], "2027-03-20")
    tab.store(:local, "answers", other.stored(:local, "answers"), is_heard: false)
    tab.click(button)
    expect is_stopped(tab)
    tab.store(:local, "answers", none)
    tab.close()
  }
}

test "the report and its symptoms outlast answers that are damaged or gone" {
  tab = answer(["dobhan"], "2027-03-20")
  tab.click("Someone is ill")
  tab.click("Confused or hard to wake")
  answers = tab.stored(:local, "answers") else panic("nothing was saved")
  on_the_pass = answers.replace("dobhan", "lungta_la")
  damages: List<Text?> = [on_the_pass, answers.replace("}", ""), "", none]
  for damaged in damages {
    tab.store(:local, "answers", damaged)
    expect is_emergency(tab)
    tab.reload()
    expect is_emergency(tab)
  }
}

test "a report that is itself damaged stands until it's withdrawn" {
  tab = open_tab("/")
  for damaged in ["", `{"report":{"ill":["head`, `{"report":{"ill":["hiccups"]}}`] {
    tab.store(:unsent, "illness", damaged)
    tab.reload()
    expect is_stopped(tab)
    withdraw(tab)
    tab.reload()
    expect is_asking_about_health(tab)
  }
}

test "an emergency stays one when the report is damaged and its copy isn't" {
  tab = open_tab("/")
  tab.click("Someone is ill")
  tab.click("Confused or hard to wake")
  tab.store(:unsent, "illness", "damaged")
  tab.reload()
  expect is_emergency(tab)
  tab.click("Headache")
  expect is_emergency(tab)
  tab.click("Confused or hard to wake")
  expect is_stopped(tab)
}

test "a sign of emergency from a tab that still runs an earlier version is added to the report" {
  tab = open_tab("/")
  tab.click("Someone is ill")
  tab.store(:local, "answers", `{"health":{"report":{"ill":["confused"]}}}`)
  expect is_emergency(tab)
  tab.click("Headache")
  expect is_emergency(tab)
}

test "a report that an earlier version saved among the answers is kept, and saved apart" {
  tab = open_tab("/")
  tab.store(:local, "answers", `{"health":{"report":{"ill":["confused"]}},"diary":{"nights":{}}}`)
  expect is_emergency(tab)
  tab.reload()
  tab.store(:local, "answers", "")
  tab.reload()
  expect is_emergency(tab)
}

test "a report from a tab that still runs an earlier version can be added to, and withdrawn" {
  tab = open_tab("/")
  tab.store(:local, "answers", `{"health":{"report":{"ill":["confused"]}}}`)
  tab.click("Headache")
  expect is_emergency(tab) and tab.is_checked("Headache")
  withdraw(tab)
  tab.reload()
  expect is_asking_about_health(tab)
}

test "a report that couldn't be saved outlasts what another tab saves later" {
  (tab, other) = (answer(["dobhan"], "2027-03-20"), open_tab("/"))
  tab.set_storage_full(true)
  tab.click("Someone is ill")
  tab.set_storage_full(false)
  other.click("Clear for the next guest")
  other.click("All well")
  expect is_stopped(tab)
}

test "a withdrawal reaches other tabs, and keeps the diary" {
  (tab, other) = (answer(["dobhan"], "2027-03-20"), open_tab("/"))
  other.click("Someone is ill")
  withdraw(tab)
  expect is_asking_about_health(tab) and is_asking_about_health(other)
  expect other.value("Tonight") == "dobhan"
}

test "a withdrawal reaches a tab that read the answers before they were damaged" {
  (tab, other) = (open_tab("/"), open_tab("/"))
  tab.click("Someone is ill")
  other.store(:local, "answers", "damaged")
  other.reload()
  withdraw(other)
  expect is_asking_about_health(tab)
}

test "a report can be withdrawn though storage is full, and unsaved answers are kept" {
  tab = open_tab("/")
  tab.click("Someone is ill")
  tab.set_storage_full(true)
  tab.type("Where are you now?", "phedi")
  withdraw(tab)
  expect is_asking_about_health(tab)
  tab.click("Someone is ill")
  expect tab.value("Where are you now?") == "phedi"
}

// An event that has no control on the screen at the time is skipped.
type Event = report | say_well | clear | decline | confirm | damage_answers | reload | next_day
type Turns = List<(Bool, Event)> where it.size <= 12

test "whatever two tabs do, planning stops from a report until a confirmation" (turns: Turns) {
  set_time_limit(120s)
  tabs = [answer(["dobhan"], "2027-03-20"), open_tab("/")]
  tabs[0].click("Someone is ill")
  var is_ill = true
  for (is_first, event) in turns {
    tab = tabs[if is_first { 0 } else { 1 }]
    match event {
      :report => {
        tab.click(if is_ill { "Headache" } else { "Someone is ill" })
        is_ill = true
      }
      :say_well => if not is_ill { tab.click("All well") }
      :clear => if not is_ill and not tab.is_disabled("Clear for the next guest") {
        tab.click("Clear for the next guest")
      }
      :decline => if is_ill {
        tab.click("Nobody is ill now")
        tab.press("escape")
      }
      :confirm => if is_ill {
        withdraw(tab)
        is_ill = false
        expect tabs.all(is_asking_about_health)
      }
      :damage_answers => tab.store(:local, "answers", "damaged")
      :reload => tab.reload()
      :next_day => pass_midnight(tabs)
    }

    for open in tabs { expect is_stopped(open) == is_ill }
  }
}
