// Today's date, which the whole page takes from `today`.
//
// The device's date can jump, as when a laptop wakes, and `today` is then up to a second behind. So
// whatever saves something for a date first calls `catch_up`, or asks `is_behind`.
import locale
import tab
import time { Date }

pub var today = device_date()

fn device_date() -> Date { locale.local_date(Clock.now()) else time.date(Clock.now()) }

pub fn catch_up() { @today = device_date() }

// This is also true just after the device's clock has been put back to an earlier date.
pub fn is_behind() -> Bool { @today != device_date() }

// A page that is left open overnight has to stop giving yesterday's advice. This starts over when
// the page comes back into view, since a phone's timers stop while it's in a pocket.
task follow_the_date {
  run while tab.visible

  loop {
    // This wakes on the second, so that it isn't late for midnight.
    now = Clock.now()
    catch_up()
    await sleep(now.round_down(1s) + 1s - now)
  }
}
