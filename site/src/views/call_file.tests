import json
import test_tabs { css }
import ../example
import ../testing/pages { bills, open_elsewhere, open_example }

with test_tabs

test "a saved call opens in another browser, with its marks" {
  clerk = open_example()
  clerk.click("Owners concede Rain, Thu 17 Dec 09:00")
  broker = open_elsewhere(clerk)
  expect bills(broker) == ["26,500.00", "22,000.00", "4,500.00"]
    and broker.count(css("dialog")) == 0
}

test "any other file is turned down" {
  tab = open_example()
  tab.add_file("notes.json", "application/json", `{"vessel": 7}`)
  tab.click("Paste a diary")
  tab.type(css("input[type=file]"), "notes.json")
  expect tab.is_visible("notes.json isn't a call that was saved from this page.")
}

test "an event can be marked in a call whose file has the largest id that there is" {
  saved = json.encode(example.call())
  expect saved.contains(`"id":1,`)
  tab = open_example()
  tab.add_file(
    "call.json",
    "application/json",
    saved.replace(`"id":1,`, `"id":9223372036854775807,`),
  )
  tab.click("Paste a diary")
  tab.type(css("input[type=file]"), "call.json")
  marks = tab.count(css(".rail"))
  tab.click("Mark Rain, Sat 19 Dec 04:00 to 04:30")
  tab.reload()
  expect tab.count(css(".rail")) == marks + 1 and tab.count(css(".suggestion")) == 0
  expect bills(tab) == ["32,500.00", "22,000.00", "10,500.00"]
}
