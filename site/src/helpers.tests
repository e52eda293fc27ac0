// What the page tests share.
import test_tabs { BrowserTab, css, open_tab }

// The owners' bill, the charterers' and the gap.
pub fn bills(tab: BrowserTab) -> List<Text> {
  tab.texts(css(".bills .amount")).map(text => text.trim_prefix("USD "))
}

pub fn standing(tab: BrowserTab) -> Text { tab.texts(css(".standing")).join("") }

pub fn phrase(text: Str) -> Text { css(".phrase", text: text) }

// The example, on a screen that's wide enough for the diary and the bill together.
pub fn open_example() -> BrowserTab {
  tab = open_tab("/")
  tab.resize(1440, 900)
  tab
}
