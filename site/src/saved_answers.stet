// Where the guest's answers are saved, and the two ways to save them. Each changes the newest that
// any tab has saved. To show the answers, use `guest.answers`, which adds the report of illness.
import storage
import time { Date }
import ./rules/answers { Answers }
import ./rules/diary { Diary }
import ./rules/health { Health }

live slot = storage.slot("answers", Answers {})

pub live value = @slot.value

// If someone is ill before the change or after it, this also cancels all the advice that's kept.
pub fn save_health(change: pure fn(edit Health)) { @slot.change(it => it.change_health(change)) }

// The change is handed the diary and the flight, so it can't touch their health. It's made from the
// answers that this tab shows, unless it's given earlier ones.
pub fn save_trek(change: pure fn(edit Diary, edit Date?), made_from: read Answers? = none) {
  cancellations_seen = made_from?.cancellations else @value.cancellations
  @slot.change(it => it.change_trek(cancellations_seen, change))
}
