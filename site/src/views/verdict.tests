import test_tabs { BrowserTab, open_tab, wait }
import ../rules/diary { Lodge }
import ./evening {
  answer, at_seto_gompa, due_a_rest, headline, said, set_flight, shown, watch_midnight,
}

with test_tabs

test "the family asks for one thing after another" {
  tab = open_tab("/")
  expect headline(tab) == "First, how is everyone?"
  tab.click("All well")
  expect headline(tab) == "Where are you sleeping tonight?"
  tab.type("Tonight", "seto_gompa")
  expect headline(tab) == "And the night before that?"
  tab.type("Last night", "dobhan")
  expect headline(tab) == "When is your flight out?"
  set_flight(tab, "2027-03-01")
  expect headline(tab) == "That flight has already left."
  set_flight(tab, "2072-03-12")
  expect headline(tab) == "Is that the right date?"
  set_flight(tab, "2027-03-20")
  expect headline(tab) == "Go on to Bhojpatra."
  set_flight(tab, "")
  expect headline(tab) == "When is your flight out?"
}

test "a flight in 90 days is planned for, and one in 91 is questioned" {
  tab = answer(["dobhan"], "2027-05-30")
  expect headline(tab) == "Go on to Sallaghari."
  expect shown(tab, ".sum")
    == ["10 walking + 1 resting + 77 in hand + 1 spare = 89 days before your flight"]
  set_flight(tab, "2027-05-31")
  expect headline(tab) == "Is that the right date?"
}

test "a rested guest with time goes on, at their own pace" {
  tab = answer(["nak_kharka"] + due_a_rest, "2027-03-08")
  tab.type("Your time yesterday", "285")

  // 285 minutes for 270 is 106%, so the family's 165 minutes become 175.
  expect said(tab) == [
    "The pass fits",
    "Go on to Nilo Tal.",
    "Today, Mon Mar 1, counts as a rest day, so don't set off before Tue Mar 2.",
    "Tomorrow you walk for 2 h 55 and sleep at Nilo Tal, 280 m higher than tonight.",
    "The pass needs at least 6 days with the spare one, and you have 6.",
  ]
}

test "a rest turns into the lower loop, and then a later flight, as the days run out" {
  tab = answer(due_a_rest, "2027-03-09")
  expect said(tab) == [
    "The pass fits, after a rest",
    "Rest here at Nak Kharka.",
    "You've gained 900 m above 3,000 m without a rest day, and we call for one at 800 m.",
    "The pass needs at least 7 days with the spare one, and you have 7.",
  ]

  tab.click("Fly a day earlier")
  expect said(tab) == [
    "The pass doesn't fit",
    "Take the lower loop.",
    "Tomorrow you walk for 5 h 30 and sleep at Dobhan, 960 m lower than tonight.",
    "The pass needs at least 7 days with the spare one, and you have 6.",
  ]

  set_flight(tab, "2027-03-05")
  expect said(tab) == [
    "There isn't time",
    "Move your flight.",
    "The pass needs at least 7 days with the spare one, and you have 3. "
      + "The lower loop needs at least 4 days with the spare one, and you have 3.",
  ]
}

test "someone who came up too fast is told how long to stay" {
  expect said(answer(["nilo_tal", "dobhan"], "2027-03-20"))[2]
    == "You came up by more than 500 m in a night, so give your body 2 days to catch up."
}

test "one rest day doesn't hide a hasty climb before it" {
  tab = answer(["nilo_tal", "nilo_tal"], "2027-03-20")
  expect headline(tab) == "And the night before that?"
  tab.type("2 nights ago", "dobhan")
  expect headline(tab) == "Rest here at Nilo Tal."
}

test "one rest day doesn't hide hasty climbs from further back than the lodge before it" {
  tab = answer(["phedi", "phedi", "dhunga_odar"], "2027-03-20")
  expect headline(tab) == "And the night before that?"
  tab.type("3 nights ago", "bhojpatra")
  tab.type("4 nights ago", "dobhan")
  expect headline(tab) == "Rest here at Phedi."
}

test "a slow walker is told which day is too long" {
  tab = answer(at_seto_gompa, "2027-03-30")
  tab.type("Your time today", "360")
  expect headline(tab) == "Take the lower loop."
  expect shown(tab, ".reason") == [
    "The pass is too much at your pace: High Camp to Chiso Pani would take you 9 h 15, "
      + "and we allow 9 hours.",
  ]

  tab.type("Your time today", "840")
  expect headline(tab) == "Ask us about a pony."
}

test "the pass day, the far side and the airstrip each have their own words" {
  tab = answer(["high_camp", "high_camp", "phedi", "nilo_tal"] + due_a_rest, "2027-03-06")
  expect shown(tab, ".tomorrow") == [
    "Tomorrow you start before dawn to cross the pass. "
      + "You walk for 6 h 30 and sleep at Chiso Pani, 480 m lower than tonight.",
  ]

  tab.type("Tonight", "chiso_pani")
  tab.type("Last night", "")
  expect said(tab)[..2] == ["The pass is behind you", "Walk down to Marpo."]
  tab.type("Tonight", "hawa_tar")
  expect headline(tab) == "Stay where you are."
}

test "near the end of the lower loop, the pass means heading back, for as long as it fits" {
  tab = answer(["kodobari", "mahabhir"], "2027-03-13")
  expect said(tab) == [
    "The pass fits",
    "For the pass, head back toward Dobhan.",
    "Tomorrow you walk for 3 h 15 and sleep at Mahabhir, 230 m higher than tonight.",
    "The pass needs at least 11 days with the spare one, and you have 11. "
      + "Or finish the lower loop, which needs at least 2 days with the spare one.",
  ]

  tab.click("Fly a day earlier")
  expect headline(tab) == "Take the lower loop."
  expect shown(tab, ".reason")
    == ["The pass needs at least 11 days with the spare one, and you have 10."]
}

test "a guest on the loop is told to head back, even if tomorrow's bed is beyond the fork" {
  expect said(answer(["gurans_danda", "dobhan"], "2027-03-15")) == [
    "The pass fits",
    "For the pass, head back toward Dobhan.",
    "Tomorrow you walk for 4 h 45 and sleep at Sallaghari, 60 m higher than tonight.",
    "The pass needs at least 9 days with the spare one, and you have 13. "
      + "Or finish the lower loop, which needs at least 3 days with the spare one.",
  ]
}

test "someone who is back at the fork goes on, and isn't offered the loop" {
  tab = answer(["dobhan", "gurans_danda"], "2027-03-15")
  expect headline(tab) == "Go on to Sallaghari."
  expect shown(tab, ".reason")
    == ["The pass needs at least 9 days with the spare one, and you have 13."]
}

test "a rest on the lower loop is still a rest" {
  tab = answer(["gurans_danda", "simalghat"], "2027-03-15")
  expect headline(tab) == "Rest here at Gurans Danda."
  expect shown(tab, ".reason")
    == ["The pass needs at least 10 days with the spare one, and you have 13."]
}

test "advice that's left open overnight is taken back" {
  tab = answer(due_a_rest, "2027-03-12")
  watch_midnight([tab])
  expect headline(tab) == "First, how is everyone?"
}

test "someone who asks again just after midnight is told that their rest day is still to come" {
  tab = answer(due_a_rest, "2027-03-12")
  expect headline(tab) == "Rest here at Nak Kharka."
  watch_midnight([tab])
  tab.click("All well")
  tab.type("Tonight", "nak_kharka")
  expect said(tab) == [
    "The pass fits",
    "Go on to Nilo Tal.",
    "Today, Tue Mar 2, counts as a rest day, so don't set off before Wed Mar 3.",
    "Tomorrow you walk for 2 h 45 and sleep at Nilo Tal, 280 m higher than tonight.",
    "The pass needs at least 6 days with the spare one, and you have 9.",
  ]
}

// In the small hours "tonight" can mean the bed that they're in, and "tomorrow" the coming morning.
test "whoever gives the same bed again after midnight is told that the day ahead is a rest" (
  nights: [Lodge; 2],
) {
  set_time_limit(120s)
  tab = answer([nights[0].name, nights[1].name, "dobhan"], "2027-03-30")
  tab.hide()
  wait(15h + 10m)
  tab.show()
  tab.click("All well")
  tab.type("Tonight", nights[0].name)
  advice = said(tab).join(" ")
  if advice.contains("higher than tonight") or advice.contains("cross the pass") {
    expect advice.contains("don't set off before Wed Mar 3")
  }

  if advice.contains("Rest here") { expect advice.contains("Wed Mar 3 is another") }
}

test "a rest day today never holds back someone who is going down" {
  tab = answer(["nak_kharka"] + due_a_rest, "2027-03-06")
  expect said(tab)[1..3] == [
    "Take the lower loop.",
    "Tomorrow you walk for 5 h 30 and sleep at Dobhan, 960 m lower than tonight.",
  ]
}
