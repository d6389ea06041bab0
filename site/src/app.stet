import widgets/dialog
import widgets/toasts
import ./adviser
import ./family
import ./illness
import ./saved_answers
import ./views/counsel { Counsel }
import ./views/double_click
import ./views/help { Help, Symptoms }
import ./views/panorama { Panorama }
import ./views/questions { Questions }

// A report of illness is only erased after a yes to this question. Every other write to it leaves
// a report, as `illness.amend` claims.
claim before illness.erase() { dialog.confirm(title: "Is nobody ill?") returned true }

// Nothing is saved in any other way, so no handler can go round those two.
claim never uses Storage.set except [
  illness.record,
  illness.erase,
  saved_answers.save_health,
  saved_answers.save_trek,
  family.set_limits,
  family.change_news,
]

view Page() {
  live is_ill = adviser.advice is :get_help(_)

  <main class="lodge" class.ill={@is_ill}>
    <header class="welcome">
      <p class="eyebrow">"The Lungta La trail"</p>
      <h1>"Where to sleep tomorrow"</h1>
      if not @is_ill {
        <p>"Namaste. Sit by the stove, and let's see if there's still time to cross the pass."</p>
      }
    </header>
    if adviser.advice is :get_help(way_down) {
      <Help way_down={way_down}/>
      <Symptoms/>
      <Panorama/>
    } else {
      <Panorama/>
      <Questions/>
      <Counsel/>
    }
    <footer class="small-print">
      "The trail, its lodges and their family are made up. Don't plan a real trek with this page."
    </footer>
  </main>
  <double_click.Cover/>
  <dialog.ConfirmDialog/>
  <toasts.ToastList/>
}
