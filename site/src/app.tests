import test_tabs { css, open_tab }
import ./views/evening {
  answer, close_pass, due_a_rest, fill_lodge, headline, next_morning, reminded, said, shown,
  up_to_phedi, watch_midnight,
}

with test_tabs

test "the example in README.md runs as shown" {
  tab = open_tab("/")
  tab.click("All well")
  tab.type("Tonight", "nak_kharka")
  tab.type("Last night", "seto_gompa")
  tab.type("2 nights ago", "dobhan")
  for _ in 0..8 { tab.click("Fly a day later") }
  expect said(tab)[1..] == [
    "Rest here at Nak Kharka.",
    "You've gained 900 m above 3,000 m without a rest day, and we call for one at 800 m.",
    "The pass needs at least 7 days with the spare one, and you have 7.",
  ]
  tab.click("Fly a day earlier")
  expect headline(tab) == "Take the lower loop."
}

test "nothing is cut off, on a phone or on a small laptop" {
  set_time_limit(120s)
  tab = answer(["gurans_danda", "dobhan"], "2027-03-30")
  for width in [360, 700, 1000, 1400] {
    tab.resize(width, 800)
    expect not tab.overflows_horizontally(css("html"))
    expect not tab.overflows_horizontally(css(".schedule"))
  }

  tab.click("Someone is ill")
  tab.resize(360, 800)
  expect not tab.overflows_horizontally(css("html"))
}

test "a printout has the plan and not the questions" {
  set_time_limit(120s)
  tab = answer(["dobhan"], "2027-03-20")
  tab.click("Print")
  expect tab.is_visible("All well")
  tab.set_printing(true)
  expect tab.is_visible("Fly out at dawn") and not tab.is_visible("All well")
}

test "the notices are printed with the plan, and are easy to enter and remove on a phone" {
  set_time_limit(120s)
  tab = answer(["dobhan"], "2027-03-30")
  tab.resize(320, 800)
  close_pass(tab, 10, 13)
  fill_lodge(tab, "gurans_danda", 10, 24)
  expect not tab.overflows_horizontally(css("html"))
  for control in [".news li:last-child button", ".news form button", ".news select"] {
    expect tab.bounding_box(css(control)).height >= 44.0
  }

  tab.set_printing(true)
  expect tab.is_visible(css(".notices")) and not tab.is_visible("Add the notice")
  expect shown(tab, ".notices li") == [
    "The pass is closed from Wed Mar 10 to Sat Mar 13",
    "Gurans Danda is full from Wed Mar 10 to Wed Mar 24",
  ]
}

test "a guest who asks every evening, and does as they're told, makes their flight" {
  set_time_limit(120s)
  tab = answer(due_a_rest, "2027-03-09")
  var advice: List<Text> = [headline(tab)]
  for lodge in ["nak_kharka", "nilo_tal", "phedi", "chiso_pani", "marpo", "hawa_tar"] {
    watch_midnight([tab])
    tab.click("All well")
    tab.type("Tonight", lodge)
    advice.push(headline(tab))
  }

  expect advice == [
    "Rest here at Nak Kharka.", "Go on to Nilo Tal.", "Go on to Phedi.", "Go on to Chiso Pani.",
    "Walk down to Marpo.", "Walk down to Hawa Tar.", "Stay where you are.",
  ]
  expect tab.is_visible("Today is Sun Mar 7. Planes leave Hawa Tar at dawn.")
}

test "a guest who waits for the pass to open gets over it, and hears nothing of news that's over" {
  set_time_limit(120s)
  tab = answer(up_to_phedi, "2027-03-08")
  close_pass(tab, 2, 3)
  var advice: List<Text> = [headline(tab)]
  for lodge in ["phedi", "high_camp", "chiso_pani", "marpo"] {
    next_morning(tab)
    tab.type("Tonight", lodge)
    advice.push(headline(tab))
  }

  expect advice == [
    "Wait here at Phedi.",
    "Go on to High Camp.",
    "Go on to Chiso Pani.",
    "Walk down to Marpo.",
    "Walk down to Hawa Tar.",
  ]
  expect tab.count(css(".notices, .notice")) == 0
}

// This text is what people's browsers hold, so it isn't made from the types.
test "saved answers, limits and news open, and mean what they did" {
  tab = open_tab("/")
  answers = `{"health":{"report":{"well":"2027-03-01"}},"diary":{"nights":{"2027-03-01":`
    + `{"lodge":"seto_gompa","minutes":285,"advised":{"walk":["bhojpatra",170]}},`
    + `"2027-02-28":{"lodge":"dobhan"}},"places":{}},"flight":"2027-03-15","cancellations":3}`
  news = `{"notices":[{"place":"lungta_la","first":"2027-03-20","until":"further_notice"}]}`
  tab.store(:local, "answers", answers)
  tab.store(:local, "limits", `{"nightly_gain":500,"rest_after":800,"day_hours":8}`)
  tab.store(:local, "news", news)
  tab.store(:unsent, "illness", `{"report":"unasked"}`)
  tab.reload()
  next_morning(tab)
  expect reminded(tab)[1].starts_with("It takes 2 h 50 from Seto Gompa")
  expect tab.stored(:local, "answers")
    == answers.replace(`"well":"2027-03-01"`, `"well":"2027-03-02"`)

  tab.click("We're at Bhojpatra")
  tab.click("The family's limits")
  expect (tab.value("Your time yesterday"), tab.value("Hours a day")) == ("285", "8")
  expect shown(tab, ".notices li") == ["The pass is closed from Sat Mar 20 until further notice"]
}

test "saved answers that are damaged give no plan" {
  tab = answer(["dobhan"], "2027-03-20")
  tab.store(:local, "answers", "\{\"health\":")
  tab.reload()
  expect headline(tab) == "First, how is everyone?"
  tab.click("All well")
  expect headline(tab) == "Where are you sleeping tonight?"
}

test "no run of clicks breaks the page, or shows a plan beside a call for help" {
  set_time_limit(5m)
  simulate(only: [], () => {
    tab = answer(due_a_rest, "2027-03-12")
    always(
      () => tab.count(css(".help")) == 0 or tab.count(css(".stay, .flags, table")) == 0,
      () => tab.run_random_steps(40),
    )
  })
}
