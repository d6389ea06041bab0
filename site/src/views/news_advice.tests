// What the page says once there's news.
import test_tabs { BrowserTab, css }
import ./evening {
  answer, at_seto_gompa, close_pass, due_a_rest, fill_lodge, headline, next_morning, said,
  set_flight, shown, up_to_phedi,
}

with test_tabs

fn reason(tab: BrowserTab) -> Text { shown(tab, ".reason").join("") }

// The date and the bed from each row of the table.
fn dated_stops(tab: BrowserTab) -> List<Text> {
  shown(tab, "tbody td").chunks(5).map(cells => "{cells[0]}: {cells[1]}")
}

fn look_at_the_pass(tab: BrowserTab) { tab.click(css("[role=tab]:first-child")) }

fn remove_last_notice(tab: BrowserTab) { tab.click(css(".news li:last-child button")) }

test "a short closure is waited out at Phedi, and not at High Camp" {
  tab = answer(up_to_phedi, "2027-03-08")
  close_pass(tab, 2, 3)
  expect said(tab) == [
    "The pass fits, after a wait",
    "Wait here at Phedi.",
    "Because of the trail news, you wait at Phedi tomorrow, and set off on Wed Mar 3.",
    "The pass needs at least 6 days with the spare one, or 4 without the news, and you have 6.",
  ]
  expect dated_stops(tab) == [
    "Tue Mar 2: Wait at Phedi", "Wed Mar 3: High Camp", "Thu Mar 4: Chiso Pani, over the pass",
    "Fri Mar 5: Marpo", "Sat Mar 6: Hawa Tar", "Sun Mar 7: Spare day at Hawa Tar",
    "Mon Mar 8: Fly out at dawn",
  ]
  expect shown(tab, ".sum") == ["4 walking + 1 waiting + 1 spare = 6 days before your flight"]
  expect shown(tab, ".flags .wait") == ["2"] and shown(tab, ".flags .rest").is_empty()
}

test "a second closure that overlaps the first leaves no time, until it's removed" {
  tab = answer(up_to_phedi, "2027-03-08")
  close_pass(tab, 2, 3)
  before = said(tab) + dated_stops(tab)
  close_pass(tab, 3, 4)
  expect headline(tab) == "Take the lower loop."
  expect reason(tab)
    == "The pass needs at least 7 days with the spare one, or 4 without the news, and you have 6."
  expect shown(tab, "[role=tab] .badge") == ["doesn't fit", "fits"]
  look_at_the_pass(tab)
  expect shown(tab, ".plan p") == ["To go this way, you'd need a flight on Tue Mar 9 or later."]

  if each(true, false) {
    remove_last_notice(tab)
    expect said(tab) + dated_stops(tab) == before
  } else {
    tab.click("Plan for that flight")
    expect tab.value("Flight date") == "2027-03-09" and headline(tab) == "Wait here at Phedi."
  }
}

test "a closure until further notice leaves the plan, hurries it, or rules out the pass" {
  tab = answer(at_seto_gompa, "2027-03-15")
  usual = said(tab) + dated_stops(tab)
  eight_days = "The pass needs at least 8 days with the spare one, and you have 13."
  close_pass(tab, 9, none)
  expect said(tab) + dated_stops(tab) == usual
  expect dated_stops(tab).has("Mon Mar 8: Chiso Pani, over the pass") and reason(tab) == eight_days

  close_pass(tab, 7, none)
  expect dated_stops(tab).has("Sat Mar 6: Chiso Pani, over the pass") and reason(tab) == eight_days

  close_pass(tab, 6, none)
  closed =
    "The pass is closed from Sat Mar 6 until further notice, and you can't cross it before then."
  expect (headline(tab), reason(tab)) == ("Take the lower loop.", closed)
  expect shown(tab, "[role=tab] .badge") == ["doesn't fit", "fits"]
  look_at_the_pass(tab)
  expect shown(tab, ".plan > *")
    == ["A later flight wouldn't help, since the pass is closed until further notice."]

  set_flight(tab, "2027-03-05")
  expect headline(tab) == "Move your flight."
  expect reason(tab)
    == "{closed} The lower loop needs at least 4 days with the spare one, and you have 3."
  expect shown(tab, ".plan p") == ["To go this way, you'd need a flight on Sat Mar 6 or later."]
  tab.click("Plan for that flight")
  expect headline(tab) == "Take the lower loop."
}

test "a guest who is too slow for a closed pass is told both, and may need a pony" {
  tab = answer(at_seto_gompa, "2027-03-30")
  close_pass(tab, 1, none)
  expect reason(tab) == "The pass is closed until further notice."
  tab.type("Your time today", "360")
  expect headline(tab) == "Take the lower loop."
  expect reason(tab).starts_with("The pass is too much at your pace")
  expect reason(tab).ends_with("It's also closed from Mon Mar 1 until further notice.")
  tab.type("Your time today", "840")
  expect headline(tab) == "Ask us about a pony." and reason(tab).ends_with("we allow 7 hours.")
}

test "a long closure is waited out as low as it can be" {
  tab = answer(at_seto_gompa, "2027-03-20")
  close_pass(tab, 5, 12)
  expect said(tab)[1..] == [
    "Wait here at Seto Gompa.",
    "Because of the trail news, you wait at Seto Gompa tomorrow, and set off on Sat Mar 6.",
    "The pass needs at least 15 days with the spare one, or 8 without the news, and you have 18.",
  ]
  expect dated_stops(tab)[..12] == [
    "Tue Mar 2: Wait at Seto Gompa", "Wed Mar 3: Wait at Seto Gompa",
    "Thu Mar 4: Wait at Seto Gompa", "Fri Mar 5: Wait at Seto Gompa", "Sat Mar 6: Bhojpatra",
    "Sun Mar 7: Nak Kharka", "Mon Mar 8: Nilo Tal", "Tue Mar 9: Dhunga Odar",
    "Wed Mar 10: Rest at Dhunga Odar", "Thu Mar 11: Phedi", "Fri Mar 12: High Camp",
    "Sat Mar 13: Chiso Pani, over the pass",
  ]
  expect shown(tab, ".sum")
    == ["9 walking + 1 resting + 4 waiting + 3 in hand + 1 spare = 18 days before your flight"]
}

// At this pace the pass is too far from Phedi, and a rest falls due at High Camp.
fn slow_at_phedi() -> BrowserTab {
  tab = answer(up_to_phedi, "2027-03-20")
  tab.type("Your time today", "180")
  tab
}

test "nobody is sent up to High Camp early to sit out a closure" {
  tab = slow_at_phedi()
  close_pass(tab, 4, 8)
  expect headline(tab) == "Wait here at Phedi."
  expect dated_stops(tab)[..8] == [
    "Tue Mar 2: Wait at Phedi", "Wed Mar 3: Wait at Phedi", "Thu Mar 4: Wait at Phedi",
    "Fri Mar 5: Wait at Phedi", "Sat Mar 6: Wait at Phedi", "Sun Mar 7: Wait at Phedi",
    "Mon Mar 8: High Camp", "Tue Mar 9: Chiso Pani, over the pass",
  ]
  expect reason(tab)
    == "The pass needs at least 11 days with the spare one, or 6 without the news, and you have 18."
}

test "a slow guest goes up to High Camp if they can rest there and cross before the pass closes" {
  tab = slow_at_phedi()
  close_pass(tab, 5, 8)
  expect headline(tab) == "Go on to High Camp."
  expect dated_stops(tab)[..3] == [
    "Tue Mar 2: High Camp",
    "Wed Mar 3: Rest at High Camp",
    "Thu Mar 4: Chiso Pani, over the pass",
  ]
}

test "whoever is at High Camp tonight stays there through a closure" {
  tab = answer(["high_camp"] + up_to_phedi, "2027-03-20")
  close_pass(tab, 3, 5)
  expect dated_stops(tab)[..5] == [
    "Tue Mar 2: Rest at High Camp", "Wed Mar 3: Wait at High Camp", "Thu Mar 4: Wait at High Camp",
    "Fri Mar 5: Wait at High Camp", "Sat Mar 6: Chiso Pani, over the pass",
  ]
}

test "a guest walks through a full lodge" {
  tab = answer(at_seto_gompa, "2027-03-15")
  fill_lodge(tab, "bhojpatra", 2, 2)
  expect headline(tab) == "Go on to Nak Kharka."
  expect reason(tab) == "The pass needs at least 8 days with the spare one, and you have 13."
}

test "a guest keeps their bed in a full lodge" {
  tab = answer(due_a_rest, "2027-03-14")
  fill_lodge(tab, "nak_kharka", 1, 3)
  expect headline(tab) == "Rest here at Nak Kharka."
  expect reason(tab) == "The pass needs at least 7 days with the spare one, and you have 12."
}

test "a guest waits when every lodge in reach is full, which puts off their rest" {
  tab = answer(["bhojpatra"] + at_seto_gompa, "2027-03-10")
  for lodge in ["nak_kharka", "nilo_tal"] { fill_lodge(tab, lodge, 2, 2) }
  expect headline(tab) == "Wait here at Bhojpatra."
  expect dated_stops(tab)[..5] == [
    "Tue Mar 2: Wait at Bhojpatra", "Wed Mar 3: Nilo Tal", "Thu Mar 4: Phedi",
    "Fri Mar 5: Rest at Phedi", "Sat Mar 6: Chiso Pani, over the pass",
  ]
  expect reason(tab)
    == "The pass needs at least 8 days with the spare one, or 7 without the news, and you have 8."
}

test "beyond the pass a closure doesn't matter, and a wait is never called a rest" {
  tab = answer(["chiso_pani"], "2027-03-06")
  if each(false, true) { tab.type("Last night", "chiso_pani") }
  close_pass(tab, 1, none)
  for lodge in ["marpo", "syaubari"] { fill_lodge(tab, lodge, 2, 2) }
  expect said(tab) == [
    "The pass is behind you",
    "Wait here at Chiso Pani.",
    "Because of the trail news, you wait at Chiso Pani tomorrow, and set off on Wed Mar 3.",
    "The walk down needs at least 4 days with the spare one, or 3 without the news, and you have 4.",
  ]
  expect not shown(tab, ".counsel")[0].lower_ascii().contains("rest")
  set_flight(tab, "2027-03-05")
  expect headline(tab) == "Move your flight."
}

test "the lower loop may start with a wait, and its days count the news too" {
  tab = answer(["dobhan"], "2027-03-06")
  for lodge in ["gurans_danda", "mahabhir"] { fill_lodge(tab, lodge, 2, 2) }
  expect said(tab)[1..3] == [
    "Take the lower loop.",
    "Because of the trail news, you wait at Dobhan tomorrow, and set off on Wed Mar 3.",
  ]
  set_flight(tab, "2027-03-05")
  expect reason(tab)
    == "The pass needs at least 9 days with the spare one, and you have 3. "
      + "The lower loop needs at least 4 days with the spare one, or 3 without the news, and you have 3."
}

test "the days to finish the loop count the news, for a guest who is told to head back" {
  tab = answer(["gurans_danda", "dobhan"], "2027-03-15")
  for lodge in ["mahabhir", "kodobari"] { fill_lodge(tab, lodge, 2, 2) }
  expect reason(tab).ends_with("needs at least 4 days with the spare one, or 3 without the news.")
}

test "the notices are shown with the advice, on either tab, even if no way fits" {
  tab = answer(at_seto_gompa, "2027-03-03")
  expect tab.count(css(".notices")) == 0
  close_pass(tab, 1, none)
  fill_lodge(tab, "marpo", 2, 2)
  for _ in 0..2 {
    expect shown(tab, ".counsel .notices li")
      == ["The pass is closed from Mon Mar 1 until further notice", "Marpo is full on Tue Mar 2"]
    look_at_the_pass(tab)
  }
}

test "a guest who would wait on the loop for the pass is still told how to finish the loop" {
  tab = answer(["kodobari"], "2027-03-30")
  close_pass(tab, 1, 20)
  expect headline(tab) == "Wait here at Kodobari."
  expect reason(tab)
    .ends_with("Or finish the lower loop, which needs at least 2 days with the spare one.")
}

// In the small hours "tonight" can mean the bed that they're in, and "tomorrow" the coming morning.
test "whoever asks again just after midnight isn't sent down a day early to a full lodge" {
  tab = answer(["chiso_pani"], "2027-03-06")
  for lodge in ["marpo", "syaubari"] { fill_lodge(tab, lodge, 2, 2) }
  next_morning(tab)
  tab.type("Tonight", "chiso_pani")
  expect said(tab)[1..3] == [
    "Walk down to Marpo.",
    "Marpo is full tonight, Tue Mar 2, so don't set off before Wed Mar 3.",
  ]
}
