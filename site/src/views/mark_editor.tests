import test_tabs { css, wait }
import ../testing/pages { bills, open_example, phrase }

with test_tabs

test "disputing a stoppage takes it out of the owners' bill alone" {
  tab = open_example()
  tab.click("Open Shifting, Mon 14 Dec 15:00")
  tab.click("Dispute it")
  expect tab.value("Owners' label") == "no_exception"
  expect bills(tab) == ["34,500.00", "22,000.00", "12,500.00"]
  tab.type("Owners' label", "strike")
  expect bills(tab) == ["33,500.00", "22,000.00", "11,500.00"]
  tab.click("It isn't disputed")
  expect bills(tab) == ["32,500.00", "22,000.00", "10,500.00"]
}

test "a mark can have its own rate, and a rate over 100 is turned down" {
  tab = open_example()
  tab.click("Open Shifting, Mon 14 Dec 15:00")
  for (typed, bill) in [("25", "33,000.00"), ("250", "33,000.00"), ("", "32,500.00")] {
    tab.type("Agreed percentage that counts", typed)
    tab.press("enter")
    expect bills(tab)[0] == bill
  }
}

test "the parties can differ on when laytime starts" {
  tab = open_example()
  tab.click("Open Laytime, Mon 14 Dec 06:00")
  tab.click("Dispute it")
  tab.click("Change Charterers' start")
  tab.click(phrase("17:00 All fast at berth J12"))

  // Their clock starts 11 hours later, but 2 of those were spent shifting. That carries the
  // allowance into Friday's thunderstorm, which takes off 4 more.
  expect bills(tab) == ["32,500.00", "9,000.00", "23,500.00"]
}

test "Escape leaves an end where it was" {
  tab = open_example()
  tab.click("Open Shifting, Mon 14 Dec 15:00")
  tab.click("Change Agreed end")
  tab.press("escape")
  expect tab.is_visible("Dispute it") and tab.is_disabled("Undo")
}

test "comments are added and deleted, and a half-written one stays with its own mark" {
  tab = open_example()
  tab.click("Open Shifting, Mon 14 Dec 15:00")
  tab.type("Comment by", "owners")
  tab.type("Comment", " The pilot was late. ")
  tab.click("Add")
  expect tab.texts(css(".comments p")) == ["Owners: The pilot was late."] and tab.is_disabled("Add")
  tab.click("Delete comment 1")
  expect tab.count(css(".comments p")) == 0
  tab.type("Comment", "Unfinished")
  tab.click("Open Laytime, Mon 14 Dec 06:00")
  expect tab.value("Comment") == ""
  tab.click("Open Shifting, Mon 14 Dec 15:00")
  expect tab.value("Comment") == "Unfinished"
}

test "a removed mark is suggested again, and Undo brings it back" {
  tab = open_example()
  tab.click("Open Shifting, Mon 14 Dec 15:00")
  tab.click("Remove mark")
  expect bills(tab)[0] == "34,500.00" and tab.is_visible("Mark Shifting, Mon 14 Dec 15:00 to 17:00")
  tab.click("Undo")
  expect bills(tab)[0] == "32,500.00"
}

test "a dispute over rain that has no end isn't said to make no difference" {
  tab = open_example()
  tab.click("Open Rain, Thu 17 Dec 21:00")
  tab.click("Dispute it")
  expect tab.texts(css(".effect"))
    == ["Can't be priced yet. It needs an end that's no earlier than its start."]
  tab.click("Give it an end")
  tab.click(phrase("23:00 Hatches reopened"))
  expect tab.texts(css(".effect")) == ["Changes the bill. Its share of the gap is USD 2,000.00."]
}

test "a half-written comment doesn't pass from a removed mark to a new one" {
  tab = open_example()
  tab.click("Mark Rain, Sat 19 Dec 04:00 to 04:30")
  tab.click("Open Rain, Sat 19 Dec 04:00")
  tab.type("Comment", "About the shower")
  tab.click(each("Remove mark", "Undo"))
  tab.click(phrase("17:00 All fast at berth J12"))
  tab.click(phrase("18:30 Commenced discharging, two cranes"))
  tab.click("Label as Strike")
  tab.click("Open Strike, Mon 14 Dec 17:00")
  expect tab.value("Comment") == ""
}

test "the keyboard brings up the tip on a mark's own rate" {
  tab = open_example()
  tab.click("Open Shifting, Mon 14 Dec 15:00")
  tab.press_in("Agreed label", "tab")
  wait(2s)
  expect tab.has_text(css("[role=tooltip]"), "Leave it blank for the contract's rate.")
}
