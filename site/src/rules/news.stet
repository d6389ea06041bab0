// What the family has heard from the trail: when the pass is closed, and which lodges are full.
import json { Json }
import time { Date }
import ./trail { Place }

// A new notice's dates run from today to this many days ahead.
pub const furthest_notice = 30

// This isn't an optional date, since a saved one that had lost its name would be read as none.
pub type Until = date(Date) | further_notice

// The pass is closed on these dates, or a lodge is full on these nights. Both ends count.
pub data Notice { place: Place, first: Date, until: Until }
  where @place != trail.airstrip and is_span(@place, @first, @until)

fn is_span(place: Place, first: Date, until: Until) -> Bool {
  :date(last) = until else return place == trail.pass
  0 <= last.day_number() - first.day_number() <= furthest_notice
}

pub type Refusal = no_lodge | never_full | no_first | no_last | past | too_far | backwards

// Makes a notice from what was entered, or says why not.
pub fn Notice.of(place: Place?, first: Date?, until: Until?, today: Date) -> Notice {
  spec has_good_dates = first is some(start)
    and 0 <= start.day_number() - today.day_number() <= 30
    and match until {
      some(:date(end)) => start <= end and end.day_number() - today.day_number() <= 30
      some(:further_notice) => place == Place.lungta_la
      none => false
    }

  claim succeeds == (place is not none and place != Place.hawa_tar and has_good_dates)
  claim if succeeds {
    place == result.place and first == result.first and until == result.until
  }

  subject = place else fail Refusal.no_lodge
  if subject == trail.airstrip { fail Refusal.never_full }
  from = first else fail Refusal.no_first
  if from < today { fail Refusal.past }
  check_reach(from, today)
  match until {
    some(:date(last)) => {
      check_reach(last, today)
      if last < from { fail Refusal.backwards }
      Notice { place: subject, first: from, until: :date(last) }
    }
    some(:further_notice) if subject == trail.pass => Notice {
      place: subject,
      first: from,
      until: :further_notice,
    }
    else => fail Refusal.no_last
  }
}

fn check_reach(date: Date, today: Date) {
  if date.day_number() - today.day_number() > furthest_notice { fail Refusal.too_far }
}

fn Notice.is_over(self, today: Date) -> Bool { @until is :date(last) and last < today }

// The list has no default, so saved news that has lost it can't be read.
pub data News { notices: List<Notice> }

pub News is Json

pub fn News.new() -> News { News { notices: [] } }

pub fn News.is_empty(self) -> Bool { @notices.is_empty() }

// Whether the pass is closed on that date, or a lodge is full on that night.
pub fn News.bars(self, place: Place, date: Date) -> Bool {
  claim result == is_barred(self, place, date.day_number())

  @notices.any(
    notice => notice.place == place and notice.first <= date and not notice.is_over(date)
  )
}

// The same, as the claims use it.
pub spec fn is_barred(news: News, place: Place, day_number: Int) -> Bool {
  any notice in news.notices {
    notice.place == place
      and notice.first.day_number() <= day_number
      and if notice.until is :date(last) { day_number <= last.day_number() }
  }
}

// The first date from which the pass is closed until further notice.
pub fn News.closed_from(self) -> Date? {
  claim (result is none) == @notices.all(notice => notice.until != :further_notice)
  claim if result is some(first) {
    every date: Date {
      date < first or is_barred(self, :lungta_la, date.day_number())
    }
  }

  @notices.filter(notice => notice.until == :further_notice).map(notice => notice.first).min()
}

// Leaves out the notices whose last date has passed.
pub fn News.as_of(self, today: Date) -> News {
  claim every notice in result.notices {
    @notices.has(notice) and if notice.until is :date(last) { last >= today }
  }

  // Nothing is lost that a plan could run into.
  claim every place: Place {
    every date: Date {
      date < today
        or is_barred(result, place, date.day_number()) == is_barred(self, place, date.day_number())
    }
  }

  News { notices: @notices.filter(notice => not notice.is_over(today)) }
}

// If the same notice was given twice, the other stays.
pub fn News.remove(edit self, notice: Notice) {
  claim if (old @notices).has(notice) {
    is_permutation(@notices + [notice], old @notices)
  } else {
    identical(self, old self)
  }

  if @notices.find(notice) is some(at) { _ = @notices.remove(at) }
}
