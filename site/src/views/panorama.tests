import test_tabs { BrowserTab, css, open_tab }
import ./evening { answer, at_seto_gompa, close_pass, due_a_rest, fill_lodge, shown }

with test_tabs

// Each lodge that has dates on it, with those dates.
fn stays(tab: BrowserTab) -> List<Text> {
  marked = Place.all.filter(place => tab.count(css(".{place.name} .stay")) > 0)
  marked.map(place => "{place.title} {shown(tab, ".{place.name} .stay").join(" ")}")
}

test "the plan's dates are on their lodges, and its line goes over the pass" {
  tab = answer(due_a_rest, "2027-03-09")
  expect stays(tab)
    == ["Nak Kharka 2", "Nilo Tal 3", "Phedi 4", "Chiso Pani 5", "Marpo 6", "Hawa Tar 7"]
  expect shown(tab, ".stay.rest") == ["2"]
  expect shown(tab, ".slept .name") == ["Dobhan", "Seto Gompa", "Nak Kharka"]
  expect shown(tab, ".tonight .name") == ["Nak Kharka"]
  expect tab.count(css(".route")) == 5

  // Phedi, High Camp, the pass and Chiso Pani, at a tenth of their heights below 595.
  expect tab.count(css(".route[points='556,131 598,109 650,63 722,157']")) == 1
  expect tab.attribute(css(".spot.phedi"), "transform") == "translate(556 131)"
}

test "the picture follows the tab, and has no line for a way that doesn't fit" {
  tab = answer(due_a_rest, "2027-03-06")
  expect stays(tab) == ["Dobhan 2", "Hawa Tar 4", "Mahabhir 3"]
  tab.click(css("[role=tab]:first-child"))
  expect stays(tab).is_empty() and tab.count(css(".route")) == 0
}

test "someone who is ill sees only the way down" {
  tab = answer(due_a_rest, "2027-03-09")
  tab.click("Someone is ill")
  expect stays(tab).is_empty()
  expect tab.attribute(css(".route"), "points") == "432,205 386,225 344,252"
  expect shown(tab, ".spot:has(.health-post) .name") == ["Seto Gompa"]
}

test "a click chooses tonight's lodge, but not the pass, and doesn't undo an answer" {
  tab = open_tab("/")
  tab.click(css(".lungta_la .name"))
  expect tab.value("Tonight") == ""
  tab.click(css(".phedi .name"))
  tab.click(css(".marpo .name"))
  expect tab.value("Tonight") == "phedi"
}

test "the name of tonight's lodge is never cut off" {
  set_time_limit(120s)
  tab = open_tab("/")
  for width in [360, 1200] {
    tab.resize(width, 800)
    for lodge in Place.all.filter(place => place.is_lodge()) {
      tab.type("Tonight", lodge.name)
      (name, frame) = (tab.bounding_box(css(".tonight .name")), tab.bounding_box(css(".panorama")))
      expect frame.x <= name.x and name.x + name.width <= frame.x + frame.width
    }
  }
}

test "waits have a mark of their own, which a run of them shares" {
  tab = answer(at_seto_gompa, "2027-03-20")
  close_pass(tab, 5, 12)
  expect stays(tab)[..2] == ["Seto Gompa 2–5", "Bhojpatra 6"]
  expect shown(tab, ".stay.wait") == ["2–5"] and shown(tab, ".stay.rest") == ["10"]

  // They have to reach Chiso Pani on the 13th, and can't leave it on the 14th.
  for lodge in ["marpo", "syaubari"] { fill_lodge(tab, lodge, 14, 14) }
  fill_lodge(tab, "chiso_pani", 14, 20)
  expect stays(tab).has("Chiso Pani 13 14") and shown(tab, ".stay.wait") == ["2–5", "14"]
}

test "each place that has a notice is marked, except while someone is ill" {
  tab = open_tab("/")
  close_pass(tab, 20, none)
  for night in [2, 9] { fill_lodge(tab, "nilo_tal", night, night) }
  expect shown(tab, ".spot:has(.notice) .name") == ["Nilo Tal", "Lungta La"]
  tab.click(css(".news li:first-child button"))
  expect shown(tab, ".spot:has(.notice) .name") == ["Nilo Tal"]
  tab.click("Someone is ill")
  expect tab.count(css(".notice")) == 0
}

test "a month of waiting stays in the picture" {
  set_time_limit(120s)
  tab = answer(["dobhan"], "2027-05-20")
  close_pass(tab, 1, 31)
  for width in [360, 1200] {
    tab.resize(width, 800)
    for lodge in ["tallo_bazar", "simalghat", "okharbot", "kodobari"] {
      tab.type("Tonight", lodge)
      (mark, frame) = (tab.bounding_box(css(".tonight .wait")), tab.bounding_box(css(".panorama")))
      expect frame.x <= mark.x and mark.y + mark.height <= frame.y + frame.height
    }
  }
}
