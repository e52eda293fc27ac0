// What the page tests share.
import test_tabs { BrowserTab, css, open_tab }
import ./weekend_call

// The owners' bill, the charterers' and the gap.
pub fn bills(tab: BrowserTab) -> List<Text> {
  tab.texts(css(".bills .amount")).map(text => text.trim_prefix("USD "))
}

pub fn standing(tab: BrowserTab) -> Text { tab.texts(css(".standing")).join("") }

pub fn phrase(text: Str) -> Text { css(".phrase", text: text) }

// The example, on a screen that's wide enough for the diary and the bill together.
pub fn open_example() -> BrowserTab {
  tab = open_tab("/")
  tab.resize(1440, 900)
  tab
}

pub fn enter(tab: BrowserTab, field: Str, text: Str) {
  tab.type(field, text)
  tab.press("enter")
}

pub const diary_field = "The diary, or statement of facts"

// Typing a whole diary key by key is slow, and isn't what a clerk does.
pub fn paste_diary(tab: BrowserTab, diary: Str) {
  tab.type(diary_field, "")
  tab.paste(diary_field, diary)
}

pub fn paste_call(tab: BrowserTab, vessel: Str, diary: Str) {
  tab.click("Paste a diary")
  tab.type("Vessel", vessel)
  paste_diary(tab, diary)
  tab.click("Start marking")
}

// Pastes a diary, marks all its suggestions, of which there have to be `events`, and enters the
// usual call's terms.
pub fn start_call(tab: BrowserTab, diary: Str, events: Int, vessel: Str = "MV Merlion") {
  paste_call(tab, vessel, diary)
  tab.click("Mark all {events}")
  enter(tab, "Hours allowed", "24")
  enter(tab, "Demurrage a day", "14400")
  enter(tab, "Despatch a day", "7200")
}

// Saves the open call as a file, and opens that in another browser.
pub fn open_elsewhere(clerk: BrowserTab) -> BrowserTab {
  clerk.click("Calls")
  clerk.click("Save this call as a file")
  broker = open_tab("/", browser: "broker")
  broker.resize(1440, 900)
  broker.add_file("call.json", "application/json", clerk.downloads()[0].text())
  broker.click("Paste a diary")
  broker.type(css("input[type=file]"), "call.json")
  broker
}

pub fn open_weekend_call(diary: Str = weekend_call.diary) -> BrowserTab {
  tab = open_example()
  paste_call(tab, "MV Merlion", diary)
  tab.click(css("button", showing: "Mark all"))
  enter(tab, "Hours allowed", "48")
  enter(tab, "Demurrage a day", "14400")
  enter(tab, "Despatch a day", "7200")
  expect bills(tab)[0] == "34,200.00"
  tab.click("Set the weekly period")
  tab
}

pub fn add_holiday(tab: BrowserTab, date: Str, name: Str = "") {
  tab.type("Holiday date", date)
  tab.type("Holiday name", name)
  tab.click("Add the holiday")
}
