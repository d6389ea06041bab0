// What the family has set: its limits, and its news from the trail. Both outlast any one guest.
import json
import storage
import ./clock
import ./rules/limits { Limits, read_limits }
import ./rules/news { News, Notice }

live saved_limits = storage.slot("limits", some(Limits {}), from_text: read_saved_limits)
live saved_news = storage.slot("news", some(News()), from_text: read_saved_news)

pub live limits = @saved_limits.value
pub live news = @saved_news.value?.as_of(clock.today)
pub live notices = @news?.notices else []

// Limits that can't be read are none. If the slot's default stood in for them, nobody would have
// chosen it, and choosing the usual ones would be no change to save.
fn read_saved_limits(text: Str) -> Limits?? { some(read_limits(text)) }

// So is news that can't be read.
fn read_saved_news(text: Str) -> News?? { some(json.try_decode<News>(text)) }

pub fn set_limits(chosen: Limits) { @saved_limits.set(chosen) }

fn change_news(change: pure fn(edit News?)) { @saved_news.change(it => change(edit it)) }

// This replaces news that can't be read, and forgets the notices that are over.
pub fn add_notice(notice: Notice) {
  clock.catch_up()
  date = clock.today
  change_news(it => it = News { notices: (it?.as_of(date).notices else []) + [notice] })
}

pub fn remove_notice(notice: Notice) {
  change_news(it => if edit it is some(saved) { saved.remove(notice) })
}

// Another tab may have added a notice a moment ago, and this doesn't erase it.
pub fn confirm_no_news() {
  change_news(it => if it is none { it = News() })
}
