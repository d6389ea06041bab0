import widgets/dialog
import widgets/toasts
import ./guest
import ./views/counsel { Counsel }
import ./views/help { Help, Symptoms }
import ./views/panorama { Panorama }
import ./views/questions { Questions }

view Page() {
  live is_ill = guest.advice is :get_help(_)

  <main class="lodge" class.ill={@is_ill}>
    <header class="welcome">
      <p class="eyebrow">"The Lungta La trail"</p>
      <h1>"Where to sleep tomorrow"</h1>
      if not @is_ill {
        <p>"Namaste. Sit by the stove, and let's see if there's still time to cross the pass."</p>
      }
    </header>
    if guest.advice is :get_help(way_down) {
      <Help way_down={way_down}/>
      <Symptoms/>
      <Panorama/>
    } else {
      <Panorama/>
      <Questions/>
      <Counsel/>
    }
    <footer class="small-print">
      "The trail, its lodges and their family are made up. Don't plan a real trek with this page."
    </footer>
  </main>
  <dialog.ConfirmDialog/>
  <toasts.ToastList/>
}
