import time { Date }

fn stamps_in(text: Str) -> List<Stamp> {
  find(Line(text), Near { date: Date { year: 2027, month: 1, day: 2 } }).stamps
}

fn times(text: Str) -> Text {
  shown = stamps_in(text).map(stamp => {
    day = if stamp.date?.date is some(date) { "{date.day}th " } else { "" }
    "{day}{(stamp.minutes / 60).zero_pad(2)}:{(stamp.minutes % 60).zero_pad(2)}"
  })

  shown.join(", ")
}

test "one time can be written in many ways" {
  text = each(
    "1415 Rain",
    "14:15 Rain",
    "14.15 Rain",
    "14h15 Rain",
    "14:15:30 Rain",
    "2:15 pm Rain",
    "Rain 1415 hrs",
    "Rain 1415LT",
    "Rain at 1415",
    "Rain\t1415",
    "Mon 1415 Rain",
    "- 1415: Rain",
    "1415 M/V Kallang berthed",
  )
  expect times(text) == "14:15"
}

test "midnight and noon" {
  expect times("2400 Stopped") == "24:00" and times("12am Stopped") == "00:00"
  expect times("12:30 pm Stopped") == "12:30" and times("2401 Stopped") == ""
}

test "a range has two times" {
  text = each("1415-1530 Rain", "Rain 1415/1530", "Rain from 14.15 to 15.30", "1415h – 1530h Rain")
  expect times(text) == "14:15, 15:30"
}

test "the times in a table's columns are paired off, and an odd one is left over" {
  expect stamps_in("| 1000-1130 | 1400-1500 | 1600-1700 | 1800 | Rain |").map(stamp => stamp.edge)
    == [:from, :until, :column_from, :until, :column_from, :until, :until]
}

test "weights, drafts and berths aren't times" {
  text = each(
    "1200 MT discharged",
    "Draft 11.20 m",
    "Rate at 1500 tonnes a day",
    "Berth 1203",
    "1250.500 MT left",
    "Draft 11.20/11.45 m",
  )
  expect times(text) == ""
}

test "a comma after figures is a decimal point, unless it's between two periods" {
  expect times("Rain 10.00-11.30,14.00-15.00") == "10:00, 11:30, 14:00, 15:00"
  expect times("11.20,14.00-15.00 Rain") == "14:00, 15:00"
}

test "a time takes the date that's written beside it" {
  expect times("04/01/2027 0630 Arrived") == "4th 06:30"
  expect times("2027-01-04T06:30 Arrived") == "4th 06:30"
  expect times("Arrived   4 Jan 2027 (Mon)   0630") == "4th 06:30"
  expect times("Holiday from 1700 on 4 Jan to 6 Jan 0800") == "4th 17:00, 6th 08:00"
  expect times("04/01/2027 1700 - 06/01/2027 0800 Holiday") == "4th 17:00, 6th 08:00"
}

test "a date that's only mentioned is nobody's" {
  expect times("0630 Notice tendered under C/P dated 12/12/2026") == "06:30"
  expect times("0800 10/12 trucks waiting") == "08:00"
}
