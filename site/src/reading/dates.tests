// The date that a text starts with, and then whatever is left.
fn split(text: Str) -> Text {
  line = Line(text)
  written =
    date_at(line, 0, Near { date: Date { year: 2027, month: 1, day: 2 } }) else return "not a date"
  date = written.date else return "no such day"
  "{date} {line.quote(written.end, line.tokens.size)}".trim()
}

test "one day can be written in many ways" {
  text = each(
    "2027-01-04",
    "04/01/2027",
    "4.1.27",
    "04-01-2027",
    "04/01",
    "4 Jan 2027",
    "4th January 2027",
    "4th of Jan",
    "04-Jan-27",
    "4JAN27",
    "Jan 4, 2027",
    "January 4th",
  )
  expect split(text) == "2027-01-04"
}

test "a missing year is the nearest one" { expect split("30 Dec") == "2026-12-30" }

test "figures after a month are told apart as a year or a time" {
  expect split("4 Jan 2030 Rain") == "2027-01-04 2030 Rain"
  expect split("4 Jan 0630 Rain") == "2027-01-04 0630 Rain"
  expect split("4 Jan 20:30 Rain") == "2027-01-04 20:30 Rain"
  expect split("4 Jan 2019 0630 Rain") == "2019-01-04 0630 Rain"
  expect split("4 Jan 2019 (Friday)") == "2019-01-04 (Friday)"
  expect split("4 Jan 2030-2100 Rain") == "2027-01-04 2030-2100 Rain"
}

test "times and quantities aren't dates" {
  expect split(each("10.10-11.10", "1400-1530", "1/3 cranes", "11.20 m", "4 gangs")) == "not a date"
}

test "a day that doesn't exist is noticed" {
  expect split(each("31/02/2027", "01/15/2027", "30 Feb 2027", "04/01/2207")) == "no such day"
}
