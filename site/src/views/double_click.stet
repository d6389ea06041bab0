// When a click makes its button go, another control may move under the pointer. So the spot is
// covered for as long as a double click lasts, and the rest of the page works as usual.

// This is longer than the half second that most devices allow between the two clicks.
const cover_time = 700ms

var covered: (F64, F64)? = none

// Whether such a button should act on this click. The count isn't enough, since some phones give
// every tap as the first.
pub fn begins(click: PointerEvent) -> Bool {
  is_by_key = click.click_count == 0
  if not is_by_key { cover(click.client_x, click.client_y) }
  click.click_count <= 1
}

action cover(x: F64, y: F64) {
  restart if running

  @covered = (x, y)
  await sleep(cover_time)
  @covered = none
}

pub view Cover() {
  if @covered is some((x, y)) {
    <div class="cover" style.left="{x}px" style.top="{y}px"></div>
  }
}
