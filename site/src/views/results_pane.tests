import test_tabs { css }
import ../testing/pages { bills, enter, open_example, standing }

with test_tabs

test "the time sheet shows how each party's total is reached" {
  tab = open_example()
  tab.resize(1440, 3000)
  tab.click("Time sheet")
  rows = css(".time-sheet tbody tr:has(.period)")
  expect tab.texts(rows)[..2] == [
    "Waiting Mon 14 Dec 12:00 to 15:00 3h 00m 100% 3h 00m 3h 00m",
    "Shifting Mon 14 Dec 15:00 to 17:00 2h 00m 0% 0m 3h 00m",
  ]
  expect tab.texts(rows)
    .has("Ship's breakdown Wed 16 Dec 04:00 to 08:00 4h 00m 50% 2h 00m 1d 09h 00m")
  expect tab.texts(css(".time-sheet .figure")).last() == "4d 08h 30m"
  tab.click("Charterers' sheet")
  expect tab.texts(css(".time-sheet .figure")).last() == "3d 22h 00m"
}

test "if exceptions don't end, the late stoppages deduct and the thunderstorm starts to matter" {
  tab = open_example()
  tab.click("Contract terms")
  tab.click("Exceptions end when the allowance runs out")
  expect bills(tab) == ["30,500.00", "18,000.00", "12,500.00"]
  expect tab.is_visible("4 of 5 disputes change the bill")
}

test "each term moves the bill" {
  set_time_limit(120s)
  (field, text, owners_bill) = each(
    ("Demurrage a day", "12000", "16,250.00"),
    ("Hours of notice", "4.5", "34,000.00"),
    ("Cargo, in tonnes", "18250", "31,500.00"),
    ("Tonnes a day", "9000", "56,500.00"),
    ("Shifting: percentage that counts", "50", "33,500.00"),
  )
  tab = open_example()
  tab.click("Contract terms")
  enter(tab, field, text)
  expect bills(tab)[0] == owners_bill
}

test "a generous allowance earns despatch, and a missing one is queried" {
  tab = open_example()
  tab.click("Contract terms")
  tab.type("Given as", "hours")
  expect bills(tab).is_empty() and standing(tab) == "Provisional: 2 queries to answer"
  tab.click("Enter the terms")
  expect tab.is_focused("Hours allowed")
  enter(tab, "Hours allowed", "100")

  // The owners use 102.5 hours, and the charterers 90.
  expect bills(tab) == ["2,500.00", "5,000.00", "7,500.00"]
  expect tab.is_visible("Despatch, paid by owners") and tab.is_visible("10h 00m to spare")
  enter(tab, "Despatch a day", "2400")
  tab.type("Currency", "sgd")
  expect bills(tab) == ["SGD 2,500.00", "SGD 1,000.00", "SGD 3,500.00"]
}

test "a term that makes no sense is turned down" {
  set_time_limit(120s)
  tab = open_example()
  tab.click("Contract terms")
  enter(
    tab,
    each("Demurrage a day", "Tonnes a day", "Rain: percentage that counts"),
    each("-5", "lots"),
  )
  expect bills(tab)[0] == "32,500.00" and tab.is_disabled("Undo")
}
