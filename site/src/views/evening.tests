// Helpers for the page tests. Their clock starts on Monday, March 1, 2027.
import test_tabs { BrowserTab, css }

// The texts of what a selector matches, with ordinary spaces.
pub fn shown(tab: BrowserTab, selector: Str) -> List<Text> {
  tab.texts(css(selector)).map(text => text.replace("\u{a0}", " "))
}
