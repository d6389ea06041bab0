// When a click makes its button go, another control may move under the pointer. So the spot is
// covered for as long as a double click lasts, and the rest of the page works as usual. Such a
// button calls `cover_spot` on every click, and only acts if `is_first_click`.

// This is longer than the half second that most devices allow between the two clicks.
const cover_time = 700ms

var covered: (F64, F64)? = none

pub fn is_first_click(click: PointerEvent) -> Bool { click.click_count <= 1 }

// The count isn't enough, since some phones give every tap as the first. A key has no spot.
pub fn cover_spot(click: PointerEvent) {
  is_by_key = click.click_count == 0
  if not is_by_key { cover(click.client_x, click.client_y) }
}

action cover(x: F64, y: F64) {
  restart if running

  @covered = (x, y)
  await sleep(cover_time)
  @covered = none
}

pub view Cover() {
  if @covered is some((x, y)) {
    <div class="cover" style.left="{x}px" style.top="{y}px"></div>
  }
}
