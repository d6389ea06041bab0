// How the notices are shown with a plan, and on the mountain.
import time { Date }
import ../rules/news { Notice }
import ../rules/trail { Place }
import ./words { day_name }

pub fn describe(notice: Notice) -> Text {
  subject = if notice.place == trail.pass {
    "The pass is closed"
  } else {
    "{notice.place.title} is full"
  }

  first = unbroken(notice.first)
  match notice.until {
    :date(last) if last == notice.first => "{subject} on {first}"
    :date(last) => "{subject} from {first} to {unbroken(last)}"
    :further_notice => "{subject} from {first} until further notice"
  }
}

fn unbroken(date: Date) -> Text { day_name(date).replace(" ", "\u{a0}") }

pub view Notices(notices: [Notice]) {
  <section class="notices" aria-labelledby="notices-title">
    <h3 id="notices-title">"News from the trail"</h3>
    <ul>
      for i, notice in notices key i {
        <li>
          <svg viewBox="-10 -10 20 20" aria-hidden="true"><Sign place={notice.place}/></svg>
          {describe(notice)}
        </li>
      }
    </ul>
  </section>
}

// A snowflake for the pass, and a bar for a lodge.
pub view Sign(place: Place) {
  <g class="sign" class.snow={place == trail.pass}>
    <circle r="9"/>
    <path d={if place == trail.pass { "M0-6V6M-5.2-3 5.2 3M-5.2 3 5.2-3" } else { "M-5 0H5" }}/>
  </g>
}
