import test_tabs { css }
import ../helpers {
  bills, diary_field, enter, open_example, paste_call, paste_diary, phrase, standing,
}

with test_tabs

test "picking the missing end makes the totals final, and Undo makes them provisional again" {
  tab = open_example()
  expect tab.texts(css(".queries p"))
    == ["“Rain commenced” (Thu 17 Dec 21:00) has no end. When did it finish?"]
  tab.click("Give it an end")
  tab.click(phrase("23:00 Hatches reopened"))
  expect standing(tab) == "Final" and tab.count(css(".queries")) == 0
  expect bills(tab) == ["30,500.00", "20,000.00", "10,500.00"]
  expect tab.is_visible("Not counted: 1 suggested event that you haven't marked.")
  tab.click("Undo")
  expect standing(tab) == "Provisional: 1 query to answer"
}

test "an end can be typed, and one before the start is queried in its turn" {
  tab = open_example()
  tab.click("Give it an end")
  tab.click("Use this time")
  expect tab.is_disabled("Undo")
  tab.type("Time", "20:30")
  tab.click("Use this time")
  expect tab.has_text(css(".queries"), "ends before it starts") and bills(tab)[0] == "32,500.00"
  tab.click("Give it an end")
  tab.type("Time", "21:45")
  tab.type("Who says so", "Agent by phone")
  tab.click("Use this time")
  expect standing(tab) == "Final" and bills(tab)[0] == "31,750.00"
  expect tab.has_text(css(".readings"), "Agent by phone")
}

test "removing the mark leaves the question, until the clerk says that it's no event" {
  tab = open_example()
  tab.click("Open Rain, Thu 17 Dec 21:00")
  tab.click("Remove mark")
  expect standing(tab) == "Provisional: 1 query to answer"
  if each(true, false) {
    tab.click("Not an event")
  } else {
    tab.click("Mark it")
    tab.click(phrase("23:00 Hatches reopened"))
  }

  expect standing(tab) == "Final"
}

test "without laytime there's no bill at all" {
  tab = open_example()
  tab.click("Open Laytime, Mon 14 Dec 06:00")
  tab.click("Remove mark")
  expect bills(tab).is_empty()
  tab.click("Use the suggestion")
  expect bills(tab) == ["32,500.00", "22,000.00", "10,500.00"]
}

test "a mark that an edit has put in doubt is queried until it's corrected or confirmed" {
  tab = open_example()
  diary =
    "4 Jan 2027\n0600 NOR tendered\n2200-2400 Rain\n5 Jan\n0000-0200 Rain\n1200 Completed loading"
  paste_call(tab, "MV Merlion", diary)
  tab.click("Mark all 3")
  enter(tab, "Hours allowed", "24")
  enter(tab, "Demurrage a day", "14400")
  tab.click("Edit diary")
  paste_diary(tab, tab.value(diary_field).replace("2400", "2230"))
  tab.click("Save")
  tab.reload()
  expect tab.texts(css(".queries p")) == [
    "The diary has changed since Rain, Mon 4 Jan 22:00 to Tue 5 Jan 00:00 was marked. Is that still right?",
  ]
  if each(true, false) {
    tab.click("It's still right")
    expect bills(tab)[0] == "1,200.00"
  } else {
    tab.click("Open it")
    tab.click("Change Agreed end")
    tab.click(phrase("22:30 Rain (until)"))
    expect bills(tab)[0] == "2,100.00"
  }

  expect standing(tab) == "Final"
}
