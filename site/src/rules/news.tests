import ./dates { days_after }
import ./fixtures { closed, closed_from, full, march }

fn entered(place: Place?, first: Int, last: Int) -> Notice {
  today = march(1)
  Notice.of(place, days_after(today, first), some(:date(days_after(today, last))), today)
}

test "a new notice's dates run from today to 30 days ahead" {
  expect entered(trail.pass, 0, 0) == closed(1, 1)
  expect entered(Place.phedi, 0, 30) == full(:phedi, 1, 31)
  expect entered(Place.phedi, 30, 30) == full(:phedi, 31, 31)
  expect entered(trail.pass, -1, 3) fails Refusal.past
  expect entered(trail.pass, 3, -1) fails Refusal.backwards
  expect entered(trail.pass, 3, 31) fails Refusal.too_far
  expect entered(trail.pass, 31, 31) fails Refusal.too_far
  expect entered(trail.pass, 4, 3) fails Refusal.backwards
}

test "only the pass is closed until further notice, and Hawa Tar is never full" {
  open_end = some(Until.further_notice)
  expect Notice.of(trail.pass, march(31), open_end, march(1)) == closed_from(31)
  expect Notice.of(trail.pass, Date.of(2027, 4, 1), open_end, march(1)) fails Refusal.too_far
  expect Notice.of(Place.phedi, march(2), open_end, march(1)) fails Refusal.no_last
  expect entered(Place.hawa_tar, 1, 2) fails Refusal.never_full
}

test "a notice with a part left blank is refused" {
  expect entered(none, 1, 2) fails Refusal.no_lodge
  expect Notice.of(trail.pass, none, some(:date(march(2))), march(1)) fails Refusal.no_first
  expect Notice.of(trail.pass, march(2), none, march(1)) fails Refusal.no_last
}

fn barred_days(news: News, place: Place) -> List<Int> {
  List.filled_by(12, i => i + 1).filter(day => news.bars(place, march(day)))
}

test "a notice's first and last dates both count, and notices that overlap all hold" {
  news = News { notices: [closed_from(11), closed(3, 5), full(:phedi, 4, 4), closed(2, 3)] }
  expect barred_days(news, trail.pass) == [2, 3, 4, 5, 11, 12]
  expect barred_days(news, :phedi) == [4]
  expect barred_days(news, :high_camp).is_empty()
}

test "the pass is closed for good from the earliest notice that has no end" {
  expect News { notices: [closed_from(9), closed(2, 3), closed_from(7)] }.closed_from() == march(7)
  expect News { notices: [closed(2, 31)] }.closed_from() is none
}

test "a notice goes once its last date has passed" {
  news = News { notices: [closed(1, 1), full(:phedi, 1, 2), closed_from(1)] }
  expect news.as_of(march(1)) == news
  expect news.as_of(march(2)).notices == [full(:phedi, 1, 2), closed_from(1)]
  expect news.as_of(days_after(march(1), 4000)).notices == [closed_from(1)]
}

test "removing a notice leaves the others, even one that says the same" {
  var news = News { notices: [closed(2, 3), full(:phedi, 2, 3), closed(2, 3)] }
  news.remove(closed(2, 3))
  news.remove(closed(2, 4))
  expect news.notices == [full(:phedi, 2, 3), closed(2, 3)]
}

test "saved news that has lost a character or its end can't be read" {
  news = News { notices: [closed(2, 3), full(:phedi, 12, 13), closed_from(21)] }
  saved = json.encode(news)
  expect json.try_decode<News>(saved) == news
  for from in 0..saved.size {
    for to in [from + 1, saved.size] {
      expect json.try_decode<News>(saved[..from] + saved[to..]) is none
    }
  }
}

test "saved news that nobody could have entered can't be read" {
  saved = json.encode(News { notices: [full(:phedi, 12, 13)] })
  for (good, bad) in [
    ("phedi", "hawa_tar"),
    ("03-13", "03-11"),
    ("2027-03-13", "2927-03-13"),
    (`{"date":"2027-03-13"}`, `"further_notice"`),
    (saved, "\{}"),
    (saved, "null"),
    (saved, `{"notices":null}`),
  ] {
    expect json.try_decode<News>(saved.replace(good, bad)) is none
  }
}
