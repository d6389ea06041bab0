// The plans here are given on Monday, March 1, and looked for the next morning.
import test_tabs { BrowserTab, css, open_tab, wait }
import ./evening {
  answer, at_seto_gompa, close_pass, due_a_rest, fill_lodge, has_only_the_question, headline,
  is_in_view, next_morning, pass_midnight, reminded, reopen, said, set_flight, shown, up_to_phedi,
}

with test_tabs

const to_bhojpatra: List<Text> = [
  "Today you walk to Bhojpatra.",
  "It takes 2 h 30 from Seto Gompa, and you sleep 270 m higher than last night.",
  "We're at Bhojpatra",
]

test "a walk is repeated before the question, and its button gives tonight's lodge" {
  tab = answer(at_seto_gompa, "2027-03-15")
  expect reminded(tab).is_empty()
  next_morning(tab)
  expect reminded(tab) == to_bhojpatra and tab.value("Tonight") == ""
  expect shown(tab, ".reminder .eyebrow") == ["Last evening's advice"]
  expect shown(tab, ".counsel h2")
    == ["Today you walk to Bhojpatra.", "Where are you sleeping tonight?"]

  tab.click("We're at Bhojpatra")
  expect tab.value("Tonight") == "bhojpatra" and reminded(tab).is_empty()
  expect headline(tab) == "Go on to Nak Kharka."
  next_morning(tab)
  expect reminded(tab) == [
    "Today you walk to Nak Kharka.",
    "It takes 2 h from Bhojpatra, and you sleep 200 m higher than last night.",
    "We're at Nak Kharka",
  ]
}

test "the reminder repeats a rest" {
  tab = answer(due_a_rest, "2027-03-14")
  next_morning(tab)
  expect reminded(tab) == ["Today you rest at Nak Kharka.", "We're at Nak Kharka"]
  tab.click("We're at Nak Kharka")
  expect headline(tab) == "Go on to Nilo Tal."
}

test "the pass day is repeated after a reload and in a second tab, until any lodge is chosen" {
  tab = answer(up_to_phedi, "2027-03-08")
  over_the_pass: List<Text> = [
    "Today you walk to Chiso Pani.",
    "Start before dawn to cross the pass. It takes 8 h from Phedi, and you sleep 260 m lower than "
      + "last night.",
    "We're at Chiso Pani",
  ]
  next_morning(tab)
  expect reminded(tab) == over_the_pass
  reopen(tab)
  other = open_tab("/")
  other.click("All well")
  expect reminded(tab) == over_the_pass and reminded(other) == over_the_pass

  tab.type("Tonight", "high_camp")
  for open in [tab, other] {
    expect shown(open, ".counsel h2") == ["Rest here at High Camp."]
  }
}

test "the reminder repeats a wait" {
  family = open_tab("/")
  close_pass(family, 2, 3)
  family.close()
  tab = answer(up_to_phedi, "2027-03-08")
  expect headline(tab) == "Wait here at Phedi."
  next_morning(tab)
  expect reminded(tab) == ["Today you wait at Phedi.", "We're at Phedi"]
}

test "the reminder is for the way that was advised, and not the one that was looked at" {
  tab = answer(at_seto_gompa, "2027-03-15")
  tab.click(css("[role=tab]:last-child"))
  next_morning(tab)
  expect reminded(tab) == to_bhojpatra
}

test "the evening and the morning give the same time and drop for a walk on the lower loop" {
  tab = answer(["mahabhir", "gurans_danda", "dobhan"], "2027-03-04")
  expect said(tab)[1..3] == [
    "Take the lower loop.",
    "Tomorrow you walk for 5 h 30 and sleep at Hawa Tar, 310 m lower than tonight.",
  ]
  next_morning(tab)
  expect reminded(tab)[..2] == [
    "Today you walk to Hawa Tar.",
    "It takes 5 h 30 from Mahabhir, and you sleep 310 m lower than last night.",
  ]
}

test "the reminder is for the last plan of the evening" {
  tab = answer(at_seto_gompa, "2027-03-15")
  set_flight(tab, "2027-03-08")
  expect headline(tab) == "Take the lower loop."
  next_morning(tab)
  expect reminded(tab) == [
    "Today you walk to Dobhan.",
    "It takes 2 h 45 from Seto Gompa, and you sleep 490 m lower than last night.",
    "We're at Dobhan",
  ]
}

test "there's no reminder if the last verdict had no plan" {
  verdict = each("Move your flight.", "Ask us about a pony.", "Stay where you are.")
  tab = answer(at_seto_gompa, "2027-03-15")
  match verdict {
    "Move your flight." => set_flight(tab, "2027-03-05")
    "Ask us about a pony." => tab.type("Your time today", "840")
    else => tab.type("Tonight", "hawa_tar")
  }

  expect headline(tab) == verdict
  next_morning(tab)
  expect has_only_the_question(tab)
}

test "there's no reminder after a day without a plan" {
  tab = answer(at_seto_gompa, "2027-03-15")
  pass_midnight([tab])
  next_morning(tab)
  expect has_only_the_question(tab)
}

test "the next guest isn't reminded, even if their answers are the same" {
  tab = answer(at_seto_gompa, "2027-03-15")
  next_morning(tab)
  tab.click("Clear for the next guest")
  tab.click("All well")
  expect has_only_the_question(tab)

  // The list only offers last night once a later night has a lodge.
  tab.type("Tonight", "bhojpatra")
  tab.type("Last night", "seto_gompa")
  tab.type("2 nights ago", "dobhan")
  tab.type("Tonight", "")
  set_flight(tab, "2027-03-15")
  expect has_only_the_question(tab)
}

test "the reminder comes back with Undo, and when tonight's lodge is taken back" {
  tab = answer(at_seto_gompa, "2027-03-15")
  next_morning(tab)
  tab.click("Clear for the next guest")
  tab.click("Undo")
  tab.click("All well")
  expect reminded(tab) == to_bhojpatra
  tab.click("We're at Bhojpatra")
  tab.type("Tonight", "")
  expect reminded(tab) == to_bhojpatra
}

test "the reminder changes no answer, and its button saves just what the list would" {
  tab = answer(at_seto_gompa, "2027-03-15")
  tab.type("Your time today", "300")
  next_morning(tab)
  before = tab.stored(:local, "answers")
  reopen(tab)
  expect reminded(tab)[1].starts_with("It takes 3 h from Seto Gompa")
  expect tab.stored(:local, "answers") == before
  expect (tab.value("Tonight"), tab.value("Last night")) == ("", "seto_gompa")
  expect (tab.value("Your time yesterday"), tab.value("Flight date")) == ("300", "2027-03-15")

  tab.click("We're at Bhojpatra")
  by_button = tab.stored(:local, "answers")
  tab.store(:local, "answers", before)
  tab.type("Tonight", "bhojpatra")
  expect tab.stored(:local, "answers") == by_button
}

test "a plan that's made out of sight isn't given, even when its tab comes back the next day" {
  tab = answer(at_seto_gompa, "2027-03-15")
  is_moved_in_the_morning = each(true, false)
  tab.hide()
  if is_moved_in_the_morning { wait(24h) }
  other = open_tab("/")
  set_flight(other, "2027-03-08")
  other.close()
  if not is_moved_in_the_morning { wait(24h) }
  tab.show()
  tab.click("All well")
  expect reminded(tab) == to_bhojpatra
}

test "answers that were saved before there were reminders open, and get one from their next plan" {
  tab = open_tab("/")
  nights = `{"2027-02-28":{"lodge":"dobhan"},"2027-03-01":{"lodge":"seto_gompa"}}`
  tab.store(:local, "answers", `{"flight":"2027-03-15","diary":{"nights":` + nights + "}}")
  asks_again = each(true, false)
  if asks_again { reopen(tab) }
  next_morning(tab)
  expect tab.value("Last night") == "seto_gompa"
  expect if asks_again { reminded(tab) == to_bhojpatra } else { has_only_the_question(tab) }
}

fn warning(tab: BrowserTab) -> List<Text> {
  expect not tab.screen().contains("Today you") and tab.count(css(".reminder button")) == 0
  shown(tab, ".reminder :is(h2, .detail, li)")
}

test "nobody is reminded to cross a pass that has closed overnight" {
  tab = answer(up_to_phedi, "2027-03-08")
  next_morning(tab)
  usual = reminded(tab)
  close_pass(tab, 2, 3)
  expect warning(tab) == [
    "Ask us before you set off.",
    "We told you to walk to Chiso Pani, but the trail news now rules that out.",
    "The pass is closed from Tue Mar 2 to Wed Mar 3",
  ]
  tab.click(css(".news li button"))
  expect reminded(tab) == usual
}

test "nobody is reminded to walk down to a lodge that has filled overnight" {
  tab = answer(["chiso_pani"], "2027-03-06")
  next_morning(tab)
  expect reminded(tab)[..2] == [
    "Today you walk to Marpo.",
    "It takes 3 h from Chiso Pani, and you sleep 620 m lower than last night.",
  ]
  fill_lodge(tab, "marpo", 2, 2)
  expect warning(tab)[..2] == [
    "Ask us before you set off.",
    "We told you to walk to Marpo, but the trail news now rules that out.",
  ]
}

test "nobody is reminded to go up to High Camp, if they would now sit out a closure there" {
  tab = answer(up_to_phedi, "2027-03-20")
  tab.type("Your time today", "180")
  next_morning(tab)
  close_pass(tab, 5, 8)
  expect reminded(tab)[0] == "Today you walk to High Camp."
  close_pass(tab, 4, 8)
  expect warning(tab)[1]
    == "We told you to walk to High Camp, but the trail news now rules that out."
}

test "nobody is reminded to climb more than the limits now allow" {
  tab = answer(["bhojpatra", "bhojpatra"] + at_seto_gompa, "2027-03-09")
  expect headline(tab) == "Go on to Nilo Tal."
  next_morning(tab)
  tab.click("The family's limits")
  tab.type("Nightly gain", "450")
  expect warning(tab)[1]
    == "We told you to walk to Nilo Tal, but that would break the family's limits, "
      + "as they and your answers now stand."
}

test "a walk isn't repeated while the news or the limits can't be read, but a rest is" {
  (lost, is_resting) = (each("news", "limits"), each(true, false))
  tab = answer(if is_resting { due_a_rest } else { at_seto_gompa }, "2027-03-15")
  next_morning(tab)
  tab.store(:local, lost, "damaged")
  if is_resting {
    expect reminded(tab)[0] == "Today you rest at Nak Kharka."
  } else {
    expect warning(tab)[1].starts_with("We told you to walk to Bhojpatra, but we can't check that")
  }
}

test "changes in the morning that would only alter the plan leave the reminder as it was given" {
  tab = answer(at_seto_gompa, "2027-03-15")
  next_morning(tab)
  set_flight(tab, "2027-03-08")
  close_pass(tab, 2, none)
  fill_lodge(tab, "nak_kharka", 2, 5)
  tab.type("Your time yesterday", "300")
  expect reminded(tab) == to_bhojpatra
}

test "on a phone the reminder is in view after All well, and its button leads to the verdict" {
  set_time_limit(120s)
  (width, height) = each((320, 568), (390, 844))
  answer(up_to_phedi, "2027-03-08").close()
  wait(24h)
  tab = open_tab("/")
  tab.resize(width, height)
  tab.click("All well")
  expect is_in_view(tab, ".reminder", height) and tab.is_focused(css(".reminder"))
  expect tab.bounding_box("All well").y < tab.bounding_box(css(".reminder")).y
  expect tab.bounding_box(css(".verdict")).y < tab.bounding_box("Tonight").y
  expect tab.bounding_box("We're at Chiso Pani").height >= 44.0
  expect not tab.overflows_horizontally(css("html"))

  tab.click("We're at Chiso Pani")
  expect headline(tab) == "Walk down to Marpo." and is_in_view(tab, ".verdict", height)
  expect tab.is_focused(css(".verdict"))
}

test "a page that's left open drops the reminder on the stroke of midnight" {
  tab = answer(at_seto_gompa, "2027-03-15")
  next_morning(tab)
  tab.hide()
  wait(Clock.now().round_down(24h) + 24h - 90s - Clock.now())
  tab.show()
  wait(89s)
  expect reminded(tab) == to_bhojpatra
  wait(2s)
  expect reminded(tab).is_empty()
}

test "two tabs that both show the plan keep the last one, whichever of them changed it" {
  tabs = [answer(at_seto_gompa, "2027-03-15"), open_tab("/")]
  tabs[1].click("All well")
  set_flight(tabs[each(0, 1)], "2027-03-05")
  set_flight(tabs[each(0, 1)], "2027-03-08")
  pass_midnight(tabs)
  tabs[0].click("All well")
  for open in tabs { expect reminded(open)[0] == "Today you walk to Dobhan." }
  tabs[1].click("Clear for the next guest")
  tabs[0].click("All well")
  for open in tabs { expect has_only_the_question(open) }
}

test "a tab that hasn't yet heard of the next guest can't leave its advice with their answers" {
  next = open_tab("/", browser: "other")
  next.type("Tonight", "seto_gompa")
  next.type("Last night", "sallaghari")
  theirs = next.stored(:local, "answers")
  next.close()

  tab = answer(at_seto_gompa, "2027-03-15")
  tab.store(:local, "answers", theirs, is_heard: false)
  fill_lodge(tab, "bhojpatra", 2, 2)
  expect tab.stored(:local, "answers") == theirs
  next_morning(tab)
  expect tab.value("Last night") == "seto_gompa" and has_only_the_question(tab)
}

test "advice that couldn't be saved is repeated until a reload" {
  tab = answer(at_seto_gompa, "2027-03-05")
  tab.set_storage_full(true)
  set_flight(tab, "2027-03-15")
  next_morning(tab)
  expect reminded(tab) == to_bhojpatra
  reopen(tab)
  expect has_only_the_question(tab)
}
