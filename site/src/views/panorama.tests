import test_tabs { BrowserTab, css, open_tab }
import ./evening { answer, shown }

with test_tabs

const due_a_rest: List<Str> = ["nak_kharka", "seto_gompa", "dobhan"]

// Each lodge that has dates on it, with those dates.
fn stays(tab: BrowserTab) -> List<Text> {
  marked = Place.all.filter(place => tab.count(css(".{place.name} .stay")) > 0)
  marked.map(place => "{place.title} {shown(tab, ".{place.name} .stay").join(" ")}")
}

test "the plan's dates are on their lodges, and its line goes over the pass" {
  tab = answer(due_a_rest, "2027-03-09")
  expect stays(tab)
    == ["Nak Kharka 2", "Nilo Tal 3", "Phedi 4", "Chiso Pani 5", "Marpo 6", "Hawa Tar 7"]
  expect shown(tab, ".stay.rest") == ["2"]
  expect shown(tab, ".slept .name") == ["Dobhan", "Seto Gompa", "Nak Kharka"]
  expect shown(tab, ".tonight .name") == ["Nak Kharka"]
  expect tab.count(css(".route")) == 5

  // Phedi, High Camp, the pass and Chiso Pani, at a tenth of their heights below 595.
  expect tab.count(css(".route[points='556,131 598,109 650,63 722,157']")) == 1
  expect tab.attribute(css(".spot.phedi"), "transform") == "translate(556 131)"
}

test "the picture follows the tab, and has no line for a way that doesn't fit" {
  tab = answer(due_a_rest, "2027-03-06")
  expect stays(tab) == ["Dobhan 2", "Hawa Tar 4", "Mahabhir 3"]
  tab.click(css("[role=tab]:first-child"))
  expect stays(tab).is_empty() and tab.count(css(".route")) == 0
}

test "someone who is ill sees only the way down" {
  tab = answer(due_a_rest, "2027-03-09")
  tab.click("Someone is ill")
  expect stays(tab).is_empty()
  expect tab.attribute(css(".route"), "points") == "432,205 386,225 344,252"
  expect shown(tab, ".spot:has(.health-post) .name") == ["Seto Gompa"]
}

test "a click chooses tonight's lodge, but not the pass, and doesn't undo an answer" {
  tab = open_tab("/")
  tab.click(css(".lungta_la .name"))
  expect tab.value("Tonight") == ""
  tab.click(css(".phedi .name"))
  tab.click(css(".marpo .name"))
  expect tab.value("Tonight") == "phedi"
}

test "the name of tonight's lodge is never cut off" {
  set_time_limit(120s)
  tab = open_tab("/")
  for width in [360, 1200] {
    tab.resize(width, 800)
    for lodge in Place.all.filter(place => place.is_lodge()) {
      tab.type("Tonight", lodge.name)
      (name, frame) = (tab.bounding_box(css(".tonight .name")), tab.bounding_box(css(".panorama")))
      expect frame.x <= name.x and name.x + name.width <= frame.x + frame.width
    }
  }
}
