import test_tabs { BrowserTab, css, role }
import ../testing/pages { add_holiday, bills, enter, open_elsewhere, open_weekend_call, standing }

with test_tabs

fn in_force(tab: BrowserTab) -> List<Text> { tab.texts(css(".in-force")) }

test "the weekend outlasts a reload, and goes with the call's file" {
  clerk = open_weekend_call()
  clerk.reload()
  expect bills(clerk)[0] == "7,800.00" and standing(clerk) == "Final"
  expect bills(open_elsewhere(clerk))[0] == "7,800.00"
}

test "each of the other terms moves the bill, and goes with the file too" {
  set_time_limit(120s)
  tab = open_weekend_call()
  add_holiday(tab, "2027-01-11", "Port holiday")
  expect bills(tab)[0] == "900.00"
  enter(tab, "Used rate", "100")
  expect bills(tab)[0] == "11,400.00"
  tab.type("Office opens", "12:30")
  tab.click("Set the office hours")
  expect bills(tab)[0] == "9,300.00"
  tab.click("Use the noon rule instead of hours of notice")
  expect bills(tab)[0] == "1,200.00" and not tab.is_visible("Hours of notice")
  tab.type("Morning start", "07:00")
  tab.click("Set the noon rule's starts")
  expect bills(tab)[0] == "900.00"
  tab.click("Start sooner if cargo work does")
  expect bills(tab)[0] == "8,400.00"

  broker = open_elsewhere(tab)
  broker.click("Contract terms")
  expect bills(broker)[0] == "8,400.00" and standing(broker) == "Final"
  expect broker.texts(css(".holidays li")) == ["Mon 11 Jan 2027, Port holiday"]
  expect in_force(broker) == [
    "Office hours: 12:30 to 17:00",
    "Noon rule: 13:00 for a notice by noon, or else 07:00 on the next working morning",
    "Weekly period: Saturday 12:00 to Monday 08:00",
    "Holidays: 1 listed",
  ]
}

test "terms can be removed, and their fields follow Undo" {
  tab = open_weekend_call()
  tab.type("From day", "friday")
  tab.click("Set the weekly period")
  expect bills(tab)[0] == "3,300.00"
  tab.click("Undo")
  expect tab.value("From day") == "saturday" and bills(tab)[0] == "7,800.00"
  tab.click("Set the office hours")
  add_holiday(tab, "2027-01-11")
  for term in ["the office hours", "the weekly period", "Mon 11 Jan 2027"] {
    tab.click("Remove {term}")
  }

  expect in_force(tab) == ["Office hours: none", "Weekly period: none", "Holidays: none"]
  expect bills(tab)[0] == "34,200.00"
}

test "a term that's refused gets its reason, and nothing is changed" {
  set_time_limit(120s)
  tab = open_weekend_call()
  add_holiday(tab, "2027-01-11")
  tab.click("Use the noon rule instead of hours of notice")
  before = (bills(tab), in_force(tab), tab.stored(:local, "port-calls"))

  tab.type("Up to day", "saturday")
  enter(tab, "Up to time", "12:00")
  tab.click("Add the holiday")
  expect tab.texts(css(".term [role=alert]"))
    == ["A weekly period can't end when it starts.", "A holiday needs a real date."]

  tab.type("From day", "monday")
  tab.type("From time", "08:00")
  tab.type("Up to day", "friday")
  enter(tab, "Up to time", "08:01")
  tab.type("Office opens", "17:00")
  enter(tab, "Office closes", "08:00")
  enter(tab, "Afternoon start", "11:59")
  add_holiday(tab, "2027-01-11", "Again")
  expect tab.texts(css(".term [role=alert]")) == [
    "The office has to close after it opens.",
    "The afternoon start can't be before 12:00.",
    "A weekly period can't last over four days.",
    "That date is listed already.",
  ]
  expect (bills(tab), in_force(tab), tab.stored(:local, "port-calls")) == before
}

test "the terms fit a phone" {
  tab = open_weekend_call()
  add_holiday(tab, "2027-01-11", "Anniversary".repeat(6))
  tab.click("Use the noon rule instead of hours of notice")
  tab.resize(360, 800)
  tab.click("Bill")
  expect tab.is_visible("Set the weekly period")
  expect not tab.overflows_horizontally(css("html"))
    and not tab.overflows_horizontally(css(".results"))
}
