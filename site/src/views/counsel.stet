// What the family says to someone who isn't ill.
import ../adviser
import ../guest
import ./doubt { DoubtChoices, DoubtRequest }
import ./notices { Notices }
import ./reminder { Reminder }
import ./verdict { Answer, Arrived, Request }
import ./visitors { Visitors }
import ./ways { Ways }

pub view Counsel() {
  <section class="counsel panel" aria-label="Advice" tabindex="-1">
    if adviser.reminder is some(day) { <Reminder day={day} snag={adviser.snag}/> }
    <div id="verdict" class="verdict" role="status" tabindex="-1">
      match adviser.advice {
        :ask(question) => <Request question={question}/>
        :settle(doubt) => <DoubtRequest doubt={doubt}/>
        :arrived => <Arrived/>
        :plan(outlook) => <Answer outlook={outlook}/>
        :get_help(_) => {}
      }
    </div>
    if adviser.advice is :settle(doubt) { <DoubtChoices key={doubt.date} doubt={doubt}/> }
    if adviser.advice is :plan(outlook) {
      if not outlook.trip.news.is_empty() { <Notices notices={outlook.trip.news.notices}/> }
      <Ways outlook={outlook}/>
    }
    if guest.is_blank { <Visitors/> }
  </section>
}
