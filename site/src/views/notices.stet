// How a notice is put in words.
import ../rules/news { Notice }
import ./words { day_name }
import ../rules/trail

pub fn describe(notice: Notice) -> Text {
  subject = if notice.place == trail.pass { "The pass is closed" } else { "{notice.place.title} is full" }
  first = day_name(notice.first)
  match notice.until {
    :date(last) if last == notice.first => "{subject} on {first}"
    :date(last) => "{subject} from {first} to {day_name(last)}"
    :further_notice => "{subject} from {first} until further notice"
  }
}
