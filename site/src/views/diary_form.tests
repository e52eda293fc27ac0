import test_tabs { css }
import ../testing/pages {
  bills, diary_field, enter, open_example, paste_call, paste_diary, standing, start_call,
}
import ../testing/usual_call { usual_diary }

with test_tabs

test "a pasted diary goes from suggestions to a final bill" {
  tab = open_example()
  paste_call(tab, "MV Merlion", placeholder)
  expect tab.texts(css("h1")) == ["MV Merlion"]
    and standing(tab) == "Provisional: 2 queries to answer"
  tab.click("Mark all 4")
  enter(tab, "Hours allowed", "20")
  enter(tab, "Demurrage a day", "14400")

  // Of 26 hours, rain takes 75 minutes and the crane 80. That leaves 205 over, at 10 a minute.
  expect bills(tab) == ["2,050.00", "2,050.00", "0.00"] and standing(tab) == "Final"
}

test "the form says what it has found, and won't take a diary that it can't read" {
  tab = open_example()
  tab.click("Paste a diary")
  for (text, finding) in [
    ("Dear Sirs", "No times were found. Write them as 1415 or 14:15."),
    ("0600 Arrived", "There are times, but no date. Put one such as 4 Jan 2027 above them."),
  ] {
    paste_diary(tab, text)
    expect tab.texts(css(".findings")) == [finding] and tab.is_disabled("Start marking")
  }

  paste_diary(tab, "0500 Early\n4 Jan 2027\n2300 Rain\n0100 Dry")
  expect tab.texts(css(".findings")) == [
    "2 timed phrases, from Mon 4 Jan 2027 to Tue 5 Jan 2027. There's no date for “0500 Early”. Check the date of line 4.",
  ]
  tab.click("Start marking")
  expect tab.is_visible("Correct the diary") and tab.count(css(".note.warning")) == 1
}

test "Escape asks before it throws a pasted diary away" {
  tab = open_example()
  tab.click("Paste a diary")
  paste_diary(tab, placeholder)
  tab.press("escape")
  tab.click("Keep editing")
  expect tab.value(diary_field) == placeholder
  tab.click("Cancel")
  tab.click("Discard")
  expect tab.count(css("dialog")) == 0 and tab.texts(css("h1")) == ["MV Kallang Trader"]
}

test "correcting a time moves its mark, and deleting a line raises a query" {
  tab = open_example()
  tab.click("Edit diary")
  paste_diary(tab, tab.value(diary_field).replace("1700 All fast", "1730 All fast"))
  tab.click("Save")
  expect bills(tab)[0] == "32,000.00"
  tab.click("Edit diary")
  paste_diary(tab, tab.value(diary_field).replace("1730 All fast at berth J12", ""))
  tab.click("Save")
  expect tab.is_visible("Find its end") and standing(tab) == "Provisional: 2 queries to answer"
}

test "rain that's added with no end keeps the total provisional until it's given one" {
  tab = open_example()
  paste_call(tab, "MV Merlion", placeholder.replace("1415-1530 Rain", "Rain 1415-1530, 1545-"))
  tab.click("Mark all 5")
  enter(tab, "Hours allowed", "20")
  enter(tab, "Demurrage a day", "14400")
  expect tab.texts(css(".queries p"))
    == ["“Rain” (Mon 4 Jan 15:45) has no end. When did it finish?"]
  expect tab.texts(css(".phrase")).has("15:45 Rain (from)") and bills(tab)[0] == "2,050.00"
  tab.click("Give it an end")
  tab.type("Time", "15:55")
  tab.click("Use this time")
  expect bills(tab)[0] == "1,950.00" and standing(tab) == "Final"
}

test "renaming the vessel doesn't undo a correction that another tab has made meanwhile" {
  (first, second) = (open_example(), open_example())
  first.click("Edit diary")
  second.click("Edit diary")
  paste_diary(second, second.value(diary_field).replace("1700 All fast", "1730 All fast"))
  second.click("Save")
  first.type("Vessel", "MV Merlion")
  first.click("Save")
  expect second.texts(css("h1")) == ["MV Merlion"] and bills(second)[0] == "32,000.00"
}

test "when two tabs edit one call, no field's change is lost unless the clerk agrees" {
  set_time_limit(180s)
  fields = ["Vessel", "Port", diary_field]
  (mine, theirs) = (each(fields), each(fields))
  (first, second) = (open_example(), open_example())
  for (tab, field, addition) in [(first, mine, " One"), (second, theirs, " Two")] {
    tab.click("Edit diary")
    typed = tab.value(field) + addition
    tab.type(field, "")
    tab.paste(field, typed)
  }

  second.click("Save")
  first.click("Save")
  if mine == theirs { first.click("Keep editing") }
  second.click("Edit diary")
  expect second.value(theirs).ends_with("Two")
  second.click("Cancel")
  if mine == theirs {
    first.click("Save")
    first.click("Replace it")
  }

  second.click("Edit diary")
  expect second.value(mine).ends_with("One")
}

test "a reload asks before it throws a pasted diary away" {
  tab = open_example()
  tab.click("Paste a diary")
  paste_diary(tab, placeholder)
  tab.reload()
  expect tab.browser_messages() == ["Leave site?"]
}

test "Escape asks before it throws away a new name too" {
  tab = open_example()
  tab.click("Edit diary")
  tab.type("Vessel", "MV Merlion")
  tab.press("escape")
  tab.click("Keep editing")
  expect tab.value("Vessel") == "MV Merlion"
}

test "a call needs no vessel's name, and one that uses just its allowance has nothing to pay" {
  tab = open_example()
  start_call(tab, usual_diary, 2, vessel: "")
  enter(tab, "Hours allowed", "36")
  expect tab.texts(css("h1")) == ["Unnamed vessel"] and standing(tab) == "Final"
  party = each("owners", "charterers")
  expect tab.texts(css(".bills [data-party={party}] dd"))
    == ["USD 0.00", "Nothing to pay", "0m to spare"]
}
