import ./rules/calendar { Calendar }
import ./rules/terms { Terms }
import ./testing/calls { figures_for }
import ./testing/cases { Drawn, agreed, allowing, case_of }
import ./testing/dates { holiday_on }
import ./testing/weekend_call { call_under, long_weekend, weekend_terms, with_sunday }
import ./wording

fn sheet_of(case: Case) -> List<Line> {
  lines(case, :owners, case.reckon(case.readings(:owners)).run)
}

test "a line names the stoppage with the lowest rate" {
  case = case_of(Terms { ..allowing(1), exceptions_end: false }, [
    agreed(:laytime, 0, 200), agreed(:work, 0, 15), agreed(:strike, 10, 50), agreed(:rain, 20, 30),
    agreed(:rain, 150, 200),
  ])
  expect sheet_of(case).map(line => "{line.from}-{line.to} {line.rate}% {line.remark}") == [
    "0-10 100% Cargo work",
    "10-20 50% Strike",
    "20-30 0% Rain, overlapping strike",
    "30-50 50% Strike",
    "50-85 100% Time counts",
    "85-150 100% On demurrage: time counts",
    "150-200 0% On demurrage: rain",
  ]
}

test "the lines cover the clock once, and add up to the time used" (drawn: Drawn) {
  case = drawn.case()
  run = case.reckon(case.readings(:owners)).run
  var at = copy run.laytime.start, used = 0
  for line in sheet_of(case) {
    used += line.counted()
    expect line.from == at and line.used == used
    at = line.to
  }

  expect at == run.laytime.end and used == run.used
}

fn remarks(terms: Terms, diary: Str) -> List<Text> {
  sheet_of(figures_for(call_under(terms, diary)).case).map(
    line => "{wording.weekday(line.from)} {wording.time_of_day(line.from)} {line.rate}% {line.remark}"
  )
}

test "calendar time is named, and said to be used where it is" {
  expect remarks(
    Terms { ..weekend_terms, calendar: long_weekend, used_rate: 100 },
    weekend_call.diary,
  )
    == [
      "Fri 09:00 100% Time counts",
      "Fri 14:00 100% Cargo work",
      "Sat 12:00 0% Weekly period",
      "Sun 08:00 100% Weekly period (used)",
      "Sun 14:00 0% Weekly period",
      "Mon 00:00 0% Port holiday, overlapping weekly period",
      "Mon 08:00 100% Port holiday (used)",
      "Mon 23:00 100% On demurrage, with no exceptions",
    ]
}

test "calendar time overlaps like any stoppage, and can go on after the allowance" {
  wet = remarks(Terms { ..weekend_terms, used_rate: 50 }, with_sunday("0900-1100 Rain"))
  expect wet[3..5]
    == ["Sun 08:00 50% Weekly period (used)", "Sun 09:00 0% Rain, overlapping weekly period (used)"]
  calendar = Calendar { holidays: [holiday_on(11, "Pongal"), holiday_on(12)] }
  late = remarks(Terms { ..weekend_terms, calendar, exceptions_end: false }, weekend_call.diary)
  expect late[late.size - 3..] == [
    "Mon 00:00 0% On demurrage: Pongal",
    "Mon 08:00 0% On demurrage: Pongal (used)",
    "Tue 00:00 0% On demurrage: listed holiday (used)",
  ]
}
