// Helpers for the page tests. Their clock starts on Monday, March 1, 2027.
import test_tabs { BrowserTab, css, open_tab, wait }
import ../rules/fixtures
import ../rules/trail { Place }

// A guest enters their lodges by name, starting with tonight's.
fn as_entered(beds: [Place]) -> List<Str> { beds.reversed().map(bed => bed.name) }

pub const at_seto_gompa = as_entered(fixtures.at_seto_gompa)
pub const due_a_rest = as_entered(fixtures.due_a_rest)

pub const up_to_phedi: List<Str> = [
  "phedi", "dhunga_odar", "nilo_tal", "nak_kharka", "nak_kharka", "seto_gompa", "dobhan",
]

// The texts of what a selector matches, with ordinary spaces.
pub fn shown(tab: BrowserTab, selector: Str) -> List<Text> {
  tab.texts(css(selector)).map(text => text.replace("\u{a0}", " "))
}

// The advice's headline, which may be a question. It's empty on the help screen.
pub fn headline(tab: BrowserTab) -> Text { shown(tab, ".verdict h2").join("\n") }

// The headline, with the summary above it and each paragraph below it.
pub fn said(tab: BrowserTab) -> List<Text> { shown(tab, ".verdict > *") }

pub fn has_plan(tab: BrowserTab) -> Bool { tab.count(css(".reason, .plan, .stay")) > 0 }

pub fn reminded(tab: BrowserTab) -> List<Text> { shown(tab, ".reminder > :not(.eyebrow)") }

// Whether the page asks for tonight's lodge with no reminder before it.
pub fn has_only_the_question(tab: BrowserTab) -> Bool {
  shown(tab, ".counsel h2") == ["Where are you sleeping tonight?"]
}

pub fn is_asking_about_health(tab: BrowserTab) -> Bool {
  headline(tab) == "First, how is everyone?"
    and tab.attribute("All well", "aria-pressed") == "false"
    and not has_plan(tab)
}

// The last paragraph of the way to help, after any warnings.
pub fn directions(tab: BrowserTab) -> Text { shown(tab, ".directions p").last() else "" }

// The help screen has one of these two headlines.
pub fn is_stopped(tab: BrowserTab) -> Bool { shown(tab, "h2") == ["Go no higher. Get help."] }

pub fn is_emergency(tab: BrowserTab) -> Bool { shown(tab, "h2") == ["Go down now, and get help."] }

pub fn is_in_view(tab: BrowserTab, selector: Str, height: Int) -> Bool {
  box = tab.bounding_box(css(selector))
  box.y >= 0.0 and box.y + box.height <= F64(height)
}

// Clicks whatever is under the pointer now. Asking where the page is makes this run in Chromium,
// since the simulated browser has no layout.
pub fn click_in_place(tab: BrowserTab) {
  _ = tab.bounding_box(css("html"))
  tab.pointer_down()
  tab.pointer_up()
}

pub fn night_label(nights_ago: Int) -> Text {
  match nights_ago {
    0 => "Tonight"
    1 => "Last night"
    else => "{nights_ago} nights ago"
  }
}

// Opens the page and answers it, as a guest who feels well. The lodges start with tonight's.
pub fn answer(lodges: [Str], flight: Str) -> BrowserTab {
  tab = open_tab("/")
  tab.click("All well")
  for nights_ago, lodge in lodges { tab.type(night_label(nights_ago), lodge) }
  set_flight(tab, flight)
  tab
}

pub fn set_flight(tab: BrowserTab, flight: Str) {
  tab.type("Flight date", flight)
  tab.press("enter")
}

pub fn reopen(tab: BrowserTab) {
  tab.reload()
  tab.click("All well")
}

pub fn open_news(tab: BrowserTab) {
  if not tab.is_visible("Add the notice") { tab.click(css(".news summary")) }
}

// These dates are days in March. A closure with no last one is until further notice.
pub fn close_pass(tab: BrowserTab, first: Int, last: Int?) {
  open_news(tab)
  tab.click("The pass is closed")
  tab.type("First date", in_march(first))
  match last {
    some(day) => tab.type("Last date", in_march(day))
    none => tab.click("Until further notice")
  }

  tab.click("Add the notice")
}

pub fn fill_lodge(tab: BrowserTab, lodge: Str, first: Int, last: Int) {
  open_news(tab)
  tab.click("A lodge is full")
  tab.type("Which lodge?", lodge)
  tab.type("First full night", in_march(first))
  tab.type("Last full night", in_march(last))
  tab.click("Add the notice")
}

fn in_march(day: Int) -> Text { "2027-03-{day.zero_pad(2)}" }

pub fn withdraw(tab: BrowserTab) {
  tab.click("Nobody is ill now")
  tab.click("Withdraw the report")
}

pub fn recover(tab: BrowserTab) {
  withdraw(tab)
  tab.click("All well")
}

// A hidden tab doesn't check the date each second, so the night passes quickly.
pub fn pass_midnight(tabs: [BrowserTab]) {
  for tab in tabs { tab.hide() }
  wait(24h)
  for tab in tabs { tab.show() }
}

// The same, but they're in view as the date changes. It ends a second into the new day.
pub fn watch_midnight(tabs: [BrowserTab]) {
  for tab in tabs { tab.hide() }
  wait(Clock.now().round_down(24h) + 24h - 2s - Clock.now())
  for tab in tabs { tab.show() }
  wait(3s)
}

pub fn next_morning(tab: BrowserTab) {
  pass_midnight([tab])
  tab.click("All well")
}
