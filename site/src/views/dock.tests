import test_tabs { css }
import ../testing/pages { bills, open_example, phrase, standing }

with test_tabs

const untouched: List<Text> = ["32,500.00", "22,000.00", "10,500.00"]

test "two phrases and a label make a mark, which can be undone and redone" {
  tab = open_example()
  tab.click(phrase("17:00 All fast at berth J12"))
  tab.click(phrase("18:30 Commenced discharging, two cranes"))
  expect tab.is_visible("Mon 14 Dec 17:00 to 18:30") and not tab.is_visible("Label as Laytime")
  tab.click("Label as Strike")
  expect bills(tab) == ["31,750.00", "21,250.00", "10,500.00"]
  tab.press("ctrl+z")
  expect bills(tab) == untouched and tab.is_disabled("Undo")
  tab.click("Redo")
  tab.reload()
  expect bills(tab) == ["31,750.00", "21,250.00", "10,500.00"]
}

test "the end may be picked first" {
  tab = open_example()
  tab.click(phrase("18:30 Commenced discharging, two cranes"))
  tab.click(phrase("17:00 All fast at berth J12"))
  expect tab.is_visible("Mon 14 Dec 17:00 to 18:30")
}

test "marking the same minutes again deducts nothing more" {
  tab = open_example()
  tab.click(phrase("15:00 Anchor aweigh, shifting to berth"))
  tab.click(phrase("17:00 All fast at berth J12"))
  tab.click("Label as Rain")
  expect bills(tab) == untouched and tab.is_enabled("Undo")
}

test "a pairing that's given up leaves no mark" {
  tab = open_example()
  tab.click(phrase("17:00 All fast at berth J12"))
  expect tab.is_visible("Now pick the phrase that ends it")
  match each("again", "escape", "close") {
    "again" => tab.click(phrase("17:00 All fast at berth J12"))
    "escape" => tab.press("escape")
    else => tab.click("Close")
  }

  expect tab.count(css(".dock")) == 0 and tab.is_disabled("Undo")
}

test "a mark with no end deducts nothing, and raises a query" {
  tab = open_example()
  tab.click(phrase("17:00 All fast at berth J12"))
  tab.click("The diary gives no end")
  tab.click("Label as Rain")
  expect bills(tab) == untouched and standing(tab) == "Provisional: 2 queries to answer"
}

test "a suggestion can be taken or turned down" {
  tab = open_example()
  rails = tab.count(css(".rail"))
  verb = each("Mark", "Dismiss")
  tab.click("{verb} Rain, Sat 19 Dec 04:00 to 04:30")
  expect tab.count(css(".suggestion")) == 0
  expect tab.count(css(".rail")) == rails + if verb == "Mark" { 1 } else { 0 }

  // The shower comes after the allowance has run out.
  expect bills(tab) == untouched
}
