// When a control goes, another may take its place. The rest of that press mustn't act on it.
import test_tabs { BrowserTab, css, open_tab, wait }
import ./evening {
  answer, at_seto_gompa, click_in_place, close_pass, due_a_rest, fill_lodge, headline, open_news,
  pass_midnight, recover, shown, up_to_phedi,
}

with test_tabs

test "a double click on a bin doesn't remove the closure under it, but a later click does" {
  set_time_limit(120s)
  tab = answer(up_to_phedi, "2027-03-15")
  tab.resize(390, 844)
  fill_lodge(tab, "marpo", 9, 10)
  close_pass(tab, 2, 3)
  tab.hover(css(".news li:first-child button"))
  click_in_place(tab)
  wait(150ms)
  click_in_place(tab)
  expect shown(tab, ".news li") == ["The pass is closed from Tue Mar 2 to Wed Mar 3"]
  expect headline(tab) == "Wait here at Phedi."

  wait(1s)
  click_in_place(tab)
  expect shown(tab, ".news li").is_empty() and headline(tab) == "Go on to Chiso Pani."
}

type Gesture = double_click | three_slow_clicks | double_tap | enter_twice | enter_held

fn make(tab: BrowserTab, gesture: Gesture, control: Str) {
  tab.hover(control)
  match gesture {
    :double_click => tab.double_click(control)
    :three_slow_clicks => for _ in 0..3 {
      click_in_place(tab)
      wait(300ms)
    }
    :double_tap => {
      // A finger never comes down twice on quite the same spot.
      box = tab.bounding_box(control)
      for drift in [0.0, 12.0] {
        page = tab.bounding_box(css("html"))
        tab.finger_down(css("html"), box.x - page.x + 20.0, box.y - page.y + 15.0 + drift)
        tab.finger_up()
        wait(150ms)
      }
    }
    :enter_twice => {
      tab.press_in(control, "enter")
      tab.press("enter")
    }
    :enter_held => {
      tab.focus(control)
      tab.key_down("enter")
      wait(1s)
      tab.key_repeat("enter")
      tab.key_up("enter")
    }
  }

  wait(1s)
}

fn with_four_notices() -> BrowserTab {
  tab = answer(at_seto_gompa, "2027-03-15")
  fill_lodge(tab, "marpo", 9, 10)
  for _ in 0..2 { close_pass(tab, 2, 3) }
  fill_lodge(tab, "phedi", 4, 4)
  tab
}

test "however a bin is pressed, just its notice goes, and no night changes" {
  set_time_limit(120s)
  tab = with_four_notices()
  tab.resize(each(390, 1280), 844)
  (news, notices) = (tab.stored(:local, "news"), shown(tab, ".news li"))
  for gesture in Gesture.all {
    for row in 0..notices.size {
      tab.store(:local, "news", news)
      make(tab, gesture, css(".news li:nth-child({row + 1}) button"))
      expect shown(tab, ".news li") == notices[..row] + notices[row + 1..]
      expect (tab.value("Tonight"), tab.value("Last night")) == ("seto_gompa", "dobhan")
    }
  }
}

test "a press that has begun on a bin doesn't pass to a notice that another tab moves under it" {
  set_time_limit(120s)
  (tab, other) = (with_four_notices(), open_tab("/"))
  tab.resize(390, 844)
  open_news(other)
  notices = shown(tab, ".news li")
  _ = tab.bounding_box(css(".news"))
  tab.hover(css(".news li:first-child button"))
  tab.pointer_down()
  other.click(css(".news li:first-child button"))
  expect shown(tab, ".news li") == notices[1..]
  tab.pointer_up()
  expect shown(tab, ".news li") == notices[1..]
}

fn go_down_ill(tab: BrowserTab) {
  tab.click("Someone is ill")
  tab.type("Where are you now?", "seto_gompa")
  recover(tab)
}

test "however one night in doubt is answered, the next is still asked about" {
  set_time_limit(120s)
  tab = answer(due_a_rest, "2027-03-14")
  go_down_ill(tab)
  pass_midnight([tab])
  tab.type("Tonight", "nak_kharka")
  go_down_ill(tab)

  answers = tab.stored(:local, "answers")
  for gesture in Gesture.all {
    for button in ["Keep Nak Kharka", "Change to Seto Gompa"] {
      tab.store(:local, "answers", answers)
      expect headline(tab) == "Where did you sleep on Mon Mar 1?"
      make(tab, gesture, button)
      expect headline(tab) == "Where are you sleeping on Tue Mar 2?"
    }
  }
}
