import test_tabs { BrowserTab, css, open_tab }
import ./evening { answer, directions, is_emergency, is_in_view, is_stopped, shown }

with test_tabs

fn dont_climb_to(lodge: Str) -> Text {
  "If you'd have to climb to reach {lodge}, don't. Choose a lodge that you can walk down to."
}

test "one press stops the planning, before any symptom is named" {
  tab = open_tab("/")
  tab.click("Someone is ill")
  expect is_stopped(tab)
  expect not tab.is_visible("All well")
}

test "the help screen gives no phone number, and says that no doctor has checked it" {
  tab = open_tab("/")
  tab.click("Someone is ill")
  for _ in 0..2 {
    expect tab.has_text(css(".help"), "call the local emergency number")
    expect tab.has_text(css(".help"), "no doctor has checked this advice")

    // Until a lodge is chosen, there are no heights or times either.
    expect not shown(tab, ".help :is(p, li)").join(" ").bytes.any(byte => byte.is_digit())
    tab.click("Confused or hard to wake")
  }
}

test "a dangerous symptom makes it an emergency, and unticking it doesn't resume planning" {
  tab = open_tab("/")
  tab.click("Someone is ill")
  tab.click("Headache")
  expect is_stopped(tab)
  tab.click("Confused or hard to wake")
  expect is_emergency(tab)
  tab.click("Confused or hard to wake")
  tab.click("Headache")
  expect is_stopped(tab)
}

test "the signs of an emergency are listed as such, and each is one" {
  tab = open_tab("/")
  tab.click("Someone is ill")
  signs = shown(tab, "fieldset:nth-of-type(2) label")
  expect signs == [
    "Breathless while resting",
    "Can't walk in a straight line",
    "Confused or hard to wake",
    "Wet cough or blue lips",
  ]

  for sign in signs {
    tab.click(sign)
    expect is_emergency(tab)
    tab.click(sign)
  }
}

test "the health post is the first one downhill" {
  tab = open_tab("/")
  tab.click("Someone is ill")
  tab.type("Where are you now?", "nak_kharka")
  expect shown(tab, ".health-post p") == [
    dont_climb_to("Nak Kharka"),
    "From Nak Kharka, there is a health post at Seto Gompa, 470 m lower. "
      + "It's downhill all the way, and takes a fit walker 2 h 45.",
  ]
  tab.type("Where are you now?", "nilo_tal")
  expect shown(tab, ".health-post p")
    == [dont_climb_to("Nilo Tal"), "There is a health post here in Nilo Tal."]
}

test "someone between lodges is told to choose one that they needn't climb to" {
  tab = open_tab("/")
  tab.click("Someone is ill")
  expect shown(tab, ".health-post small") == [
    "Between lodges, choose the one that you can reach without climbing. "
      + "If you're above High Camp and haven't reached the top of the pass, that's High Camp.",
  ]
  expect shown(tab, ".health-post p")
    == ["Say where you are, and we'll show the way down to a health post."]
}

test "the directions name the lodge that they start from, on either side of the pass" {
  tab = open_tab("/")
  tab.click("Someone is ill")
  tab.type("Where are you now?", "high_camp")
  expect shown(tab, ".health-post p") == [
    dont_climb_to("High Camp"),
    "From High Camp, there is a health post at Nilo Tal, 680 m lower. "
      + "It's downhill all the way, and takes a fit walker 3 h 30.",
  ]
  tab.type("Where are you now?", "syaubari")
  expect shown(tab, ".health-post p") == [
    dont_climb_to("Syaubari"),
    "From Syaubari, there is a health post at Hawa Tar, 560 m lower. "
      + "It's downhill all the way, and takes a fit walker 2 h 30.",
  ]
}

// Most guests cross from Phedi, so some who fall ill on the way haven't reached High Camp either.
test "before the directions from Chiso Pani, anyone short of the top is told to turn round" {
  tab = open_tab("/")
  tab.type("Tonight", "chiso_pani")
  tab.click("Someone is ill")
  paragraphs: List<Text> = [
    "These directions are only for someone who is past the top of the pass. "
      + "Anyone short of it must turn round, and go down through High Camp to the health post at "
      + "Nilo Tal. If you're below High Camp, don't climb to it: go straight down.",
    "From Chiso Pani, there is a health post at Marpo, 620 m lower. "
      + "It's downhill all the way, and takes a fit walker 3 h.",
  ]

  expect shown(tab, ".health-post p") == paragraphs
  tab.click("Confused or hard to wake")
  expect shown(tab, ".health-post p") == paragraphs
}

test "someone who gave tonight's lodge before setting off is first told not to climb to it" {
  tab = open_tab("/")
  tab.type("Tonight", "nilo_tal")
  tab.click("Someone is ill")
  expect shown(tab, ".health-post p")
    == [dont_climb_to("Nilo Tal"), "There is a health post here in Nilo Tal."]
}

test "the directions from Marpo, a day's walk from High Camp, begin with turning round" {
  tab = open_tab("/")
  tab.type("Tonight", "marpo")
  tab.click("Someone is ill")
  expect shown(tab, ".health-post p")[0].contains("Anyone short of it must turn round")
}

fn report_emergency_at(lodge: Str) -> BrowserTab {
  tab = open_tab("/")
  tab.click("Someone is ill")
  tab.type("Where are you now?", lodge)
  tab.click("Confused or hard to wake")
  tab
}

test "on a phone, ticking an emergency brings Go down now into view, with a way down from here" {
  set_time_limit(120s)
  tab = answer(["nilo_tal", "nak_kharka", "nak_kharka", "seto_gompa", "dobhan"], "2027-03-15")
  tab.resize(390, 844)
  tab.click("Someone is ill")
  tab.click("Headache")
  expect shown(tab, ".directions p")
    == [dont_climb_to("Nilo Tal"), "There is a health post here in Nilo Tal."]

  tab.click("Confused or hard to wake")
  expect is_emergency(tab) and is_in_view(tab, "h2", 844)
  expect shown(tab, ".spot:has(.health-post)").size == 2
}

test "every sign of an emergency brings Go down now into view, on any screen and in any tab" {
  set_time_limit(120s)
  (width, height) = each((320, 568), (390, 844), (844, 390), (1280, 500))
  tabs = [open_tab("/"), open_tab("/")]
  tabs[0].click("Someone is ill")
  tabs[0].type("Where are you now?", "marpo")
  for tab in tabs { tab.resize(width, height) }
  for sign in Symptom.all.filter(symptom => symptom.is_dangerous) {
    for tab in tabs {
      tab.hover(css(".small-print"))
      expect not is_in_view(tab, "h2", height)
    }

    tabs[0].click(sign.title)
    for tab in tabs { expect is_emergency(tab) and is_in_view(tab, "h2", height) }
  }

  tabs[0].hover(css(".small-print"))
  tabs[0].reload()
  expect is_in_view(tabs[0], "h2", height)
}

test "in an emergency at a health post above 3,000 m, the next one down is given too" {
  (lodge, title, next, time) = each(
    ("nilo_tal", "Nilo Tal", "Seto Gompa, 750 m", "4 h 15"),
    ("seto_gompa", "Seto Gompa", "Dobhan, 490 m", "2 h 45"),
    ("marpo", "Marpo", "Hawa Tar, 1,200 m", "5 h 30"),
  )
  paragraphs = shown(report_emergency_at(lodge), ".directions p")
  expect paragraphs[0].contains("Anyone short of it must turn round") == (lodge == "marpo")
  expect paragraphs[if lodge == "marpo" { 1 } else { 0 }..] == [
    dont_climb_to(title),
    "There is a health post here in {title}, but you must still go down. The next one is at "
      + "{next} lower. It's downhill all the way, and takes a fit walker {time}.",
  ]
}

test "the directions only lead on from a high post for as long as it's an emergency" {
  tab = open_tab("/")
  tab.click("All well")
  tab.click("Someone is ill")
  tab.click("Wet cough or blue lips")
  tab.type("Where are you now?", "gurans_danda")
  expect directions(tab)
    == "From Gurans Danda, there is a health post at Dobhan, 210 m lower. "
      + "It's downhill all the way, and takes a fit walker 2 h 30."
  tab.type("Where are you now?", "nilo_tal")
  expect directions(tab).contains("The next one is at Seto Gompa")
  tab.click("Wet cough or blue lips")
  expect is_stopped(tab) and directions(tab) == "There is a health post here in Nilo Tal."
}

test "an emergency changes no directions from a lodge with no post, or from a low one" {
  tab = report_emergency_at(each("phedi", "dobhan", "hawa_tar"))
  in_emergency = shown(tab, ".directions p")
  tab.click("Confused or hard to wake")
  expect is_stopped(tab) and shown(tab, ".directions p") == in_emergency
}

test "the warning stands above the directions and has as much room, on a phone too" {
  set_time_limit(120s)
  tab = open_tab("/")
  tab.click("Someone is ill")
  tab.type("Where are you now?", "chiso_pani")
  for width in [360, 1400] {
    tab.resize(width, 800)
    [warning, way] = tab.bounding_boxes(css(".directions p")) else panic("one is hidden")
    expect warning.y + warning.height <= way.y
    expect warning.width == way.width and warning.height >= way.height
    expect not tab.overflows_horizontally(css("html"))
  }
}
