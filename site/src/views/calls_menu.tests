import test_tabs { BrowserTab, css }
import ../testing/pages { bills, open_example, paste_call, phrase, standing, start_call }
import ../testing/usual_call { diary_with, usual_diary }

with test_tabs

const short_diary = "4 Jan 2027\n0600 NOR tendered\n0900 Completed loading"

fn delete_open_call(tab: BrowserTab) {
  tab.click("Calls")
  tab.click("Delete this call")
  tab.click("Delete")
}

test "each call keeps its own marks, and half a pairing doesn't follow to another" {
  tab = open_example()
  tab.click("Owners concede Rain, Thu 17 Dec 09:00")
  paste_call(tab, "MV Merlion", short_diary)
  expect tab.is_disabled("Undo")
  tab.click(phrase("06:00 NOR tendered"))
  tab.click("Calls")
  tab.click("MV Kallang Trader 2026-12-21")
  expect tab.count(css(".dock")) == 0
  tab.reload()
  expect bills(tab)[0] == "26,500.00"
}

test "a call is deleted only after a yes, and the example replaces the last one" {
  tab = open_example()
  tab.click("Owners concede Rain, Thu 17 Dec 09:00")
  for (answer, bill) in [("Cancel", "26,500.00"), ("Delete", "32,500.00")] {
    tab.click("Calls")
    tab.click("Delete this call")
    tab.click(answer)
    expect bills(tab)[0] == bill
  }
}

test "deleting a call keeps the others as they were" {
  set_time_limit(120s)
  tab = open_example()
  start_call(tab, usual_diary, 2)
  start_call(tab, diary_with("1000-1200 Rain"), 3, vessel: "MV Changi")
  tab.click("Calls")
  tab.click(css("[role=menuitemradio]", showing: "MV Merlion"))
  delete_open_call(tab)
  tab.reload()
  expect tab.texts(css("h1")) == ["MV Changi"]
  expect standing(tab) == "Final" and bills(tab)[0] == "6,000.00"
  tab.click("Calls")
  expect tab.texts(css("[role=menuitemradio]")).map(item => "{item.cut_last(' ').0}")
    == ["MV Kallang Trader", "MV Changi"]
  tab.click("MV Kallang Trader 2026-12-21")
  expect bills(tab)[..2] == ["32,500.00", "22,000.00"]
}

test "the example is added afresh, and leaves the one that has been worked on alone" {
  tab = open_example()
  tab.click("Owners concede Rain, Thu 17 Dec 09:00")
  expect bills(tab)[0] == "26,500.00"
  tab.click("Calls")
  tab.click("Add the example")
  expect bills(tab)[0] == "32,500.00"
  delete_open_call(tab)
  expect bills(tab)[0] == "26,500.00"
}

test "two tabs share a call, and neither undoes the other's work" {
  (first, second) = (open_example(), open_example())
  first.click("Owners concede Rain, Thu 17 Dec 09:00")
  first.click("Open Shifting, Mon 14 Dec 15:00")
  second.click("Open Shifting, Mon 14 Dec 15:00")
  second.click("Remove mark")

  // Two more hours count, so the owners' allowance runs out before Friday's two hours of rain.
  expect bills(first) == bills(second) and bills(first)[0] == "30,500.00"
  expect first.is_disabled("Undo") and first.count(css(".dock")) == 0
}

test "a call that's added in one tab doesn't take over the other" {
  (first, second) = (open_example(), open_example())
  paste_call(second, "MV Merlion", short_diary)
  expect first.texts(css("h1")) == ["MV Kallang Trader"]
}
