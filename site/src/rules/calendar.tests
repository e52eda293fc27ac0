import ../testing/dates { holiday_on, january, weekend }

test "the weekly period takes in its first minute but not its last, every week" {
  calendar = Calendar { weekly: weekend }
  saturday = each(2, 9, 16, 359)
  expect not calendar.covers(january(saturday, 11, 59)) and calendar.covers(january(saturday, 12))
  expect calendar.covers(january(saturday + 2, 7, 59))
  expect not calendar.covers(january(saturday + 2, 8))
}

test "a holiday is a whole date" {
  calendar = Calendar { holidays: [holiday_on(11)] }
  edges = [january(10, 23, 59), january(11, 0), january(11, 23, 59), january(12, 0)]
  expect edges.map(at => calendar.covers(at)) == [false, true, true, false]
}

test "the next change is the nearest edge of the period or of a holiday" {
  long_ago = Holiday { date: Date { year: 27, month: 1, day: 11 } }
  calendar = Calendar { weekly: weekend, holidays: [holiday_on(11), long_ago] }
  var at = january(8, 9)
  for edge in [january(9, 12), january(11, 0), january(11, 8), january(12, 0), january(15, 0)] {
    at = calendar.next_change(at, january(15, 0))
    expect at == edge
  }
}

test "a weekly period lasts from a minute to four days" {
  expect WeeklyPeriod(weekend.from, weekend.from) fails Refusal.no_length
  expect WeeklyPeriod(weekend.to, WeekTime { day: :friday, time: 481 }) fails Refusal.over_four_days
  expect WeeklyPeriod(weekend.to, WeekTime { day: :monday, time: 479 }) fails Refusal.over_four_days
  expect WeeklyPeriod(weekend.to, WeekTime { day: :friday, time: 480 }).covers(january(8, 7, 59))
  expect WeeklyPeriod(weekend.to, WeekTime { day: :monday, time: 481 }).covers(january(11, 8))
}

test "a holiday can't be listed twice, or be the 51st" {
  var calendar = Calendar {}
  for day in 1..=50 { calendar.add_holiday(holiday_on(day)) }
  expect calendar.add_holiday(holiday_on(11, "Again")) fails Refusal.listed_already
  expect calendar.add_holiday(holiday_on(51)) fails Refusal.too_many_holidays
  calendar.remove_holiday(holiday_on(11).date)
  calendar.add_holiday(holiday_on(51))
  expect calendar.holidays.size == 50 and not calendar.covers(january(11, 9))
}
