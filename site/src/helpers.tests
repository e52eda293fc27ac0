// What the page tests share.
import test_tabs { BrowserTab, css }

// The owners' bill, the charterers' and the gap.
pub fn bills(tab: BrowserTab) -> List<Text> {
  tab.texts(css(".bills .amount")).map(text => text.trim_prefix("USD "))
}

pub fn standing(tab: BrowserTab) -> Text { tab.texts(css(".standing")).join("") }
