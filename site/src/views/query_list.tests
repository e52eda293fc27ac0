import test_tabs { BrowserTab, css }
import ../testing/pages {
  add_holiday, bills, diary_field, enter, open_elsewhere, open_example, open_weekend_call,
  paste_call, paste_diary, phrase, standing, start_call,
}
import ../testing/usual_call { diary_with }
import ../testing/weekend_call

with test_tabs

test "picking the missing end makes the totals final, and Undo makes them provisional again" {
  tab = open_example()
  expect tab.texts(css(".queries p"))
    == ["“Rain commenced” (Thu 17 Dec 21:00) has no end. When did it finish?"]
  tab.click("Give it an end")
  tab.click(phrase("23:00 Hatches reopened"))
  expect standing(tab) == "Final" and tab.count(css(".queries")) == 0
  expect bills(tab) == ["30,500.00", "20,000.00", "10,500.00"]
  expect tab.is_visible("Not counted: 1 suggested event that you haven't marked.")
  tab.click("Undo")
  expect standing(tab) == "Provisional: 1 query to answer"
}

test "an end can be typed, and one before the start is queried in its turn" {
  tab = open_example()
  tab.click("Give it an end")
  tab.click("Use this time")
  expect tab.is_disabled("Undo")
  tab.type("Time", "20:30")
  tab.click("Use this time")
  expect tab.has_text(css(".queries"), "ends before it starts") and bills(tab)[0] == "32,500.00"
  tab.click("Give it an end")
  tab.type("Time", "21:45")
  tab.type("Who says so", "Agent by phone")
  tab.click("Use this time")
  expect standing(tab) == "Final" and bills(tab)[0] == "31,750.00"
  expect tab.has_text(css(".readings"), "Agent by phone")
}

test "a typed end has to be before 2100, and is the clerk's own if nobody says so" {
  tab = open_example()
  start_call(tab, diary_with("1000 Rain commenced"), 3)
  tab.click("Give it an end")
  tab.type("Date", "2100-01-04")
  tab.type("Time", "12:00")
  tab.click("Use this time")
  expect tab.is_visible("Enter a date from 1970 to 2099.")
  expect standing(tab) == "Provisional: 1 query to answer" and bills(tab)[0] == "7,200.00"
  tab.type("Date", "2027-01-04")
  tab.click("Use this time")
  expect standing(tab) == "Final" and bills(tab)[0] == "6,000.00"
  expect tab.texts(css(".readings q")) == ["Rain commenced", "Entered by the clerk"]
}

test "removing the mark leaves the question, until the clerk says that it's no event" {
  tab = open_example()
  tab.click("Open Rain, Thu 17 Dec 21:00")
  tab.click("Remove mark")
  expect standing(tab) == "Provisional: 1 query to answer"
  if each(true, false) {
    tab.click("Not an event")
  } else {
    tab.click("Mark it")
    tab.click(phrase("23:00 Hatches reopened"))
  }

  expect standing(tab) == "Final"
}

test "without laytime there's no bill at all" {
  tab = open_example()
  tab.click("Open Laytime, Mon 14 Dec 06:00")
  tab.click("Remove mark")
  expect bills(tab).is_empty()
  tab.click("Use the suggestion")
  expect bills(tab) == ["32,500.00", "22,000.00", "10,500.00"]
}

test "a mark that an edit has put in doubt is queried until it's corrected or confirmed" {
  tab = open_example()
  diary =
    "4 Jan 2027\n0600 NOR tendered\n2200-2400 Rain\n5 Jan\n0000-0200 Rain\n1200 Completed loading"
  paste_call(tab, "MV Merlion", diary)
  tab.click("Mark all 3")
  enter(tab, "Hours allowed", "24")
  enter(tab, "Demurrage a day", "14400")
  tab.click("Edit diary")
  paste_diary(tab, tab.value(diary_field).replace("2400", "2230"))
  tab.click("Save")
  tab.reload()
  expect tab.texts(css(".queries p")) == [
    "The diary has changed since Rain, Mon 4 Jan 22:00 to Tue 5 Jan 00:00 was marked. Is that still right?",
  ]
  if each(true, false) {
    tab.click("It's still right")
    expect bills(tab)[0] == "1,200.00"
  } else {
    tab.click("Open it")
    tab.click("Change Agreed end")
    tab.click(phrase("22:30 Rain (until)"))
    expect bills(tab)[0] == "2,100.00"
  }

  expect standing(tab) == "Final"
}

test "rain with a typed end is queried after its dates are corrected, until the end is typed again" {
  set_time_limit(120s)
  tab = open_example()
  right = diary_with("1000 Rain commenced")
  start_call(tab, right.replace("5 Jan", "6 Jan").replace("4 Jan", "5 Jan"), 3)
  tab.click("Give it an end")
  tab.type("Time", "12:00")
  tab.click("Use this time")
  expect standing(tab) == "Final" and bills(tab)[0] == "6,000.00"
  tab.click("Edit diary")
  paste_diary(tab, right)
  tab.click("Save")
  tab.reload()
  expect tab.texts(css(".queries p")) == [
    "The diary has changed since Rain, Mon 4 Jan 10:00 to Tue 5 Jan 12:00 was marked. Is that still right?",
  ]
  expect bills(tab)[0] == "4,200.00" and tab.has_text(css(".bills"), "Despatch")
  tab.click("Open it")
  tab.click("Change Agreed end")
  tab.type("Date", "2027-01-04")
  tab.type("Time", "12:00")
  tab.click("Use this time")
  expect standing(tab) == "Final" and bills(tab)[0] == "6,000.00"
}

fn open_wet_day(lines: Str = "Rain all day", events: Int = 2) -> BrowserTab {
  tab = open_example()
  start_call(tab, diary_with(lines), events)
  tab
}

test "a line that's passed by is queried until it's answered, and the answer can be taken back" {
  tab = open_wet_day()
  expect tab.texts(css(".queries p")) == [
    "“Rain all day” (line 4) names bad weather, a breakdown or a strike that no stoppage accounts for. Is it right?",
  ]
  tab.click("It's right as it stands")
  expect standing(tab) == "Final" and bills(tab)[0] == "7,200.00"
  tab.click("Undo")
  expect standing(tab) == "Provisional: 1 query to answer" and bills(tab)[0] == "7,200.00"
  tab.click("It's right as it stands")
  tab.reload()
  tab.click(css("summary", text: "Answered as right: 1 line"))
  expect tab.texts(css(".approved p")) == ["“Rain all day” (line 4)"]
  tab.click("Take back the answer for line 4")
  expect standing(tab) == "Provisional: 1 query to answer"
}

test "the answer outlasts a reload, goes with the call's file, and outlasts another line's edit" {
  clerk = open_wet_day()
  clerk.click("It's right as it stands")
  clerk.reload()
  expect standing(clerk) == "Final"
  broker = open_elsewhere(clerk)
  expect standing(broker) == "Final"
  broker.click("Edit diary")
  paste_diary(broker, broker.value(diary_field).replace("0800", "0700 All fast\n0800"))
  broker.click("Save")
  expect broker.count(phrase("07:00 All fast")) == 1
  expect standing(broker) == "Final" and bills(broker)[0] == "7,200.00"
}

test "a day that's passed over and a period that's missed are answered like any other line" {
  tab = open_wet_day(
    lines: "Stopped 1000-1130 and 1400-1500 for rain\nTue 1600 Draft checked",
    events: 3,
  )
  expect tab.texts(css(".queries p")) == [
    "“Stopped 1000-1130 and 1400-1500 for rain” (line 4) names bad weather, a breakdown or a strike, and has a period that's neither suggested nor marked. Is it right?",
    "“Tue 1600 Draft checked” (line 5) names a day that none of its times has been put on. Is it right?",
  ]
  for _ in 0..2 {
    tab.click(css(".queries li:last-child button", text: "It's right as it stands"))
  }

  tab.reload()
  expect standing(tab) == "Final" and bills(tab)[0] == "6,600.00"
}

test "a double click answers one line, and not the next as well" {
  tab = open_wet_day(lines: "Rain all day\nRain all day")
  tab.double_click(css(".queries li:first-child button", text: "It's right as it stands"))
  expect standing(tab) == "Provisional: 1 query to answer"
}

test "work through a whole Sunday is queried until it's confirmed, and that outlasts a reload" {
  tab = open_weekend_call(weekend_call.unbroken_diary)
  expect standing(tab) == "Final" and bills(tab)[0] == "7,800.00"
  enter(tab, "Used rate", "100")
  expect standing(tab) == "Provisional: 1 query to answer" and bills(tab)[0] == "34,200.00"
  expect tab.texts(css(".queries p")) == [
    "Cargo work, Fri 8 Jan 14:00 covers the whole of Sun 10 Jan, so that calendar time counts as used. Was cargo worked throughout?",
  ]
  tab.click("Confirm the work")
  tab.reload()
  expect standing(tab) == "Final" and bills(tab)[0] == "34,200.00"
}

test "work up to a restart is queried until it's confirmed, and that outlasts a reload" {
  set_time_limit(120s)
  tab = open_weekend_call(weekend_call.unended_diary)
  enter(tab, "Used rate", "100")
  expect standing(tab) == "Provisional: 1 query to answer" and bills(tab)[0] == "22,200.00"
  expect tab.texts(css(".queries p")) == [
    "Cargo work, Sun 10 Jan 08:00 runs from calendar time up to “Resumed loading” (Mon 11 Jan 08:00), so that calendar time counts as used. When did the work before it stop?",
  ]
  tab.click("Confirm the work")
  expect standing(tab) == "Final" and bills(tab)[0] == "22,200.00"
  tab.click("Undo")
  expect standing(tab) == "Provisional: 1 query to answer"
  tab.click("Confirm the work")
  tab.reload()
  expect standing(tab) == "Final" and bills(tab)[0] == "22,200.00"
}

test "the query opens the work, so that its end can be moved to where the gang stopped" {
  tab = open_weekend_call(weekend_call.unended_diary)
  enter(tab, "Used rate", "100")
  tab.click("Open it")
  tab.click("Change Agreed end")
  tab.click(phrase("14:00 Stevedores knocked off"))
  expect standing(tab) == "Final" and bills(tab)[0] == "11,400.00"
}

test "a holiday's mark over cargo work is queried until it's confirmed or removed" {
  set_time_limit(120s)
  tab = open_weekend_call(weekend_call.noted_diary)
  add_holiday(tab, "2027-01-11")
  enter(tab, "Used rate", "100")
  expect standing(tab) == "Provisional: 1 query to answer" and bills(tab)[0] == "1,800.00"
  expect tab.texts(css(".queries p")) == [
    "Holiday, Mon 11 Jan 00:00 covers cargo work from Mon 11 Jan 08:00. For the work to count at the used rate, the day belongs in the contract's calendar, and this mark should go. Is it meant to stay?",
  ]
  tab.click("Confirm the holiday")
  expect standing(tab) == "Final" and bills(tab)[0] == "1,800.00"
  tab.click("Undo")
  tab.click("Open it")
  tab.click("Remove mark")
  expect standing(tab) == "Final" and bills(tab)[0] == "11,400.00"
}
