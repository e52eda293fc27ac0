import test_tabs { css }
import ../testing/pages { bills, open_example }

with test_tabs

test "each dispute has its prices, and those that make no difference say why" {
  tab = open_example()
  expect tab.texts(css(".share")) == ["1,500.00", "0.00", "3,000.00", "6,000.00", "0.00"]
  expect tab.texts(css(".concede[data-party=owners]"))
    == ["−1,500.00", "0.00", "−3,000.00", "−6,000.00", "0.00"]
  expect tab.texts(css(".concede[data-party=charterers]"))
    == ["+1,500.00", "0.00", "+3,000.00", "+4,000.00", "0.00"]
  expect tab.texts(css(".verdict")) == [
    "Changes the bill",
    "Makes no difference",
    "Changes the bill",
    "Changes the bill",
    "Makes no difference",
  ]
  expect tab.texts(css(".reason")) == [
    "Owners: until 17:00. Charterers: until 18:30.",
    "Another stoppage already takes out those minutes.",
    "Owners: shore breakdown, 50% counts. Charterers: ship's breakdown, 0% counts.",
    "Owners: not excepted, 100% counts. Charterers: rain, 0% counts.",
    "The allowance has run out by then, so exceptions have ended.",
  ]
}

test "conceding moves the bill by the amount on the button, and can be reopened" {
  tab = open_example()
  tab.click("Owners concede Rain, Thu 17 Dec 09:00")
  expect bills(tab) == ["26,500.00", "22,000.00", "4,500.00"]
  tab.click("Charterers concede Ship's breakdown, Wed 16 Dec 13:00")
  expect bills(tab) == ["26,500.00", "25,000.00", "1,500.00"]
  expect tab.texts(css(".settled .badge"))
    == ["Settled for the owners", "Settled for the charterers"]
  tab.click("Reopen Rain, Thu 17 Dec 09:00")
  expect bills(tab) == ["32,500.00", "25,000.00", "7,500.00"]
}

test "a double click settles one dispute, and not the one that takes its place" {
  tab = open_example()
  tab.double_click("Owners concede Rain, Tue 15 Dec 14:00")
  expect tab.count(css(".settled li")) == 1
}

test "the diary shows what's at stake beside each disputed passage" {
  expect open_example().texts(css(".stake"))
    == ["1,500", "no effect", "3,000", "6,000", "no effect"]
}

test "a passage opens its mark" {
  tab = open_example()
  tab.click("Rain, Tue 15 Dec 14:00")
  expect tab.texts(css(".phrase[aria-pressed=true] time")) == ["14:00", "17:00", "18:30"]
  expect tab.texts(css(".effect")) == ["Changes the bill. Its share of the gap is USD 1,500.00."]
}
