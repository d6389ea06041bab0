import test_tabs { BrowserTab, css, role }
import ./evening { answer, due_a_rest, night_label, shown }

with test_tabs

// Every cell of the table of nightly stops, a row at a time.
fn whole_rows(tab: BrowserTab) -> List<Text> {
  shown(tab, "tbody td").chunks(5).map(cells => cells.join("|"))
}

fn flags(tab: BrowserTab, kind: Str) -> Text { shown(tab, ".flags .{kind}").join(" ") }

test "every day to the flight has its line, its flag and its place in the sum" {
  tab = answer(due_a_rest, "2027-03-13")
  tab.type("Your time today", "285")
  expect whole_rows(tab) == [
    "Tue Mar 2|Rest at Nak Kharka||3,900 m|",
    "Wed Mar 3|Nilo Tal|2 h 55|4,180 m|+280 m",
    "Thu Mar 4|Dhunga Odar|2 h 25|4,390 m|+210 m",
    "Fri Mar 5|Phedi|2 h 40|4,640 m|+250 m",
    "Sat Mar 6|Chiso Pani, over the pass|8 h 30|4,380 m|−260 m",
    "Sun Mar 7|Marpo|3 h 15|3,760 m|−620 m",
    "Mon Mar 8|Hawa Tar|5 h 50|2,560 m|−1,200 m",
    "Tue Mar 9 to Thu Mar 11|In hand at Hawa Tar||2,560 m|",
    "Fri Mar 12|Spare day at Hawa Tar||2,560 m|",
    "Sat Mar 13|Fly out at dawn|||",
  ]
  expect ["rest", "walking", "in_hand", "spare", "flight"].map(kind => flags(tab, kind))
    == ["2", "3 4 5 6 7 8", "9 10 11", "12", "13"]
  expect shown(tab, ".sum")
    == ["6 walking + 1 resting + 3 in hand + 1 spare = 11 days before your flight"]
}

test "the lower loop can be looked at, until an answer changes" {
  tab = answer(due_a_rest, "2027-03-09")
  tab.click(css("[role=tab]:last-child"))
  expect whole_rows(tab)[..3] == [
    "Tue Mar 2|Dobhan|5 h 30|2,940 m|−960 m",
    "Wed Mar 3|Mahabhir|6 h|2,870 m|−70 m",
    "Thu Mar 4|Hawa Tar|5 h 30|2,560 m|−310 m",
  ]
  expect shown(tab, ".sum") == ["3 walking + 3 in hand + 1 spare = 7 days before your flight"]
  tab.click("Fly a day later")
  expect whole_rows(tab)[0] == "Tue Mar 2|Rest at Nak Kharka||3,900 m|"
}

test "a way that doesn't fit offers the first flight that it would" {
  tab = answer(due_a_rest, "2027-03-07")
  expect shown(tab, "[role=tab] .badge") == ["doesn't fit", "fits"]
  expect whole_rows(tab)[3] == "Fri Mar 5|In hand at Hawa Tar||2,560 m|"
  tab.click(css("[role=tab]:first-child"))
  expect shown(tab, ".plan p") == ["To go this way, you'd need a flight on Tue Mar 9 or later."]
  expect whole_rows(tab).is_empty()
  tab.click("Plan for that flight")
  expect tab.value("Flight date") == "2027-03-09"
  expect shown(tab, ".sum") == ["5 walking + 1 resting + 1 spare = 7 days before your flight"]
}

test "when neither way fits, the one that moves the flight least is shown" {
  tab = answer(due_a_rest, "2027-03-03")
  expect shown(tab, ".plan p") == ["To go this way, you'd need a flight on Sat Mar 6 or later."]
  tab.type("Your time today", "390")
  expect shown(tab, "[aria-selected=true]")[0].starts_with("Lower loop")

  high_up = ["high_camp", "high_camp", "phedi", "nilo_tal"] + due_a_rest
  for nights_ago, lodge in high_up { tab.type(night_label(nights_ago), lodge) }
  expect shown(tab, "[aria-selected=true]")[0].starts_with("Over the pass")
}

test "a way that is too hard offers no flight" {
  tab = answer(due_a_rest, "2027-03-30")
  tab.type("Your time today", "390")
  tab.click(css("[role=tab]:first-child"))
  expect shown(tab, ".plan > *")
    == ["More days wouldn't help, since there's no bed between High Camp and Chiso Pani."]
}

test "beyond the pass there is only one way" {
  tab = answer(["marpo", "marpo", "chiso_pani"], "2027-03-04")
  expect tab.count(role(:tab)) == 0
  expect whole_rows(tab)[0] == "Tue Mar 2|Hawa Tar|5 h 30|2,560 m|−1,200 m"
}

test "a report of illness takes the plan away" {
  tab = answer(due_a_rest, "2027-03-13")
  tab.click("Someone is ill")
  expect tab.count(css(".verdict, .flags, table")) == 0
}
