import test_tabs { css, open_blank_tab }
import ../testing/pages { bills, open_example, standing }

with test_tabs

// The page saved this before it read lists. The second shower had no words, and was marked by hand.
const old_call: Str = embed "first_edition_call.json"

test "an old call keeps its marks, comments and bills, and is offered the rain that it missed" {
  tab = open_blank_tab()
  tab.resize(1440, 900)
  if each(true, false) {
    tab.store(
      :local,
      "port-calls",
      `{"next_id": 2, "calls": [{"id": 1, "call": ` + old_call + "}]}",
    )
    tab.visit("/")
  } else {
    tab.visit("/")
    tab.add_file("call.json", "application/json", old_call)
    tab.click("Paste a diary")
    tab.type(css("input[type=file]"), "call.json")
  }

  expect bills(tab) == ["3,150.00", "2,400.00", "750.00"] and standing(tab) == "Final"
  expect tab.count(css(".rail")) == 4 and tab.count(css(".suggestion")) == 1
  tab.click("Mark Rain, Mon 4 Jan 22:10 to 23:30")
  tab.reload()
  expect bills(tab) == ["2,350.00", "1,600.00", "750.00"] and standing(tab) == "Final"
  tab.click("Open Rain, Mon 4 Jan 14:20")
  expect tab.has_text(css(".diary-pane"), "Only drizzle.")
}

// The page saved this before it had a calendar. Its Sunday is a disputed mark, under unbroken work.
const call_without_calendar: Str = embed "call_without_calendar.json"

test "a call's file from before the calendar keeps its bills" {
  tab = open_example()
  tab.add_file("call.json", "application/json", call_without_calendar)
  tab.click("Paste a diary")
  tab.type(css("input[type=file]"), "call.json")
  expect bills(tab) == ["30,600.00", "16,200.00", "14,400.00"] and standing(tab) == "Final"
}

// The page saved this before it knew of restarts. Its Sunday's work runs on until Tuesday.
const call_without_restarts: Str = embed "call_without_restarts.json"

test "an old call keeps its work that runs past a restart, which is queried" {
  tab = open_example()
  tab.add_file("call.json", "application/json", call_without_restarts)
  tab.click("Paste a diary")
  tab.type(css("input[type=file]"), "call.json")
  expect bills(tab)[0] == "22,200.00" and standing(tab) == "Provisional: 1 query to answer"
  expect tab.has_text(css(".queries"), "“Resumed loading” (Mon 11 Jan 08:00)")
  expect tab.count(css(".rail")) == 3 and tab.count(css(".suggestion")) == 1
  expect tab.is_visible("Mark Cargo work, Mon 11 Jan 08:00 to Tue 12 Jan 18:00")
  tab.click("Open Cargo work, Sun 10 Jan 08:00")
  expect tab.has_text(css(".readings"), "Tue 12 Jan 18:00")
}

// The page saved this when an ETD moved the lines after it, a day shift was Shifting and any repair
// ended a breakdown.
const call_with_moved_day: Str = embed "call_with_moved_day.json"

test "an old call keeps the marks that it was wrongly offered, and is queried about the day" {
  tab = open_example()
  tab.add_file("call.json", "application/json", call_with_moved_day)
  tab.click("Paste a diary")
  tab.type(css("input[type=file]"), "call.json")
  expect bills(tab) == ["34,800.00", "34,200.00", "600.00"] and tab.count(css(".rail")) == 5
  expect tab.texts(css(".queries p")) == [
    "Laytime, Mon 4 Jan 06:00 has lost its end, which is no longer in the diary. Where is it now?",
    "Cargo work, Mon 4 Jan 08:00 has lost its end, which is no longer in the diary. Where is it now?",
    "“ETD 7 Jan 0600” (line 9) names a day but isn't read as a heading, so the times under it aren't put on that day. Is it right?",
  ]
  tab.click("Open Ship's breakdown, Mon 4 Jan 10:00")
  expect tab.has_text(css(".diary-pane"), "Crane 1 did the work.")
}

test "a call that was saved before there was commission opens at 0%" {
  tab = open_blank_tab()
  tab.resize(1440, 900)
  tab.store(
    :local,
    "port-calls",
    `{"next_id": 2, "calls": [{"id": 1, "call": ` + call_without_calendar + "}]}",
  )
  tab.visit("/")
  tab.click("Contract terms")
  expect bills(tab) == ["30,600.00", "16,200.00", "14,400.00"] and tab.value("Commission") == "0.00"
}
