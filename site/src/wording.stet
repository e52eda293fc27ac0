// How times, lengths of time and money are written, on the page and in a statement.
import time { Date }
import ./rules/calendar { Holiday, WeeklyPeriod }
import ./rules/clock { Minute, full_rate }
import ./rules/notice { NoonRule, OfficeHours }
import ./rules/terms { Commission, Currency, minutes_per_day }

const weekdays: List<Text> = ["Mon", "Tue", "Wed", "Thu", "Fri", "Sat", "Sun"]

pub fn date_of(at: Minute) -> Date { Date.from_day_number(at / minutes_per_day) }

pub fn weekday(at: Minute) -> Text { weekdays[date_of(at).weekday() - 1] }

fn short_date(date: Date) -> Text {
  "{weekdays[date.weekday() - 1]} {date.day} {time.month_names[date.month - 1].first_bytes(3)}"
}

fn full_date(date: Date) -> Text { "{short_date(date)} {date.year}" }

pub fn day(at: Minute) -> Text { short_date(date_of(at)) }

pub fn day_and_year(at: Minute) -> Text { full_date(date_of(at)) }

pub fn time_of_day(at: Minute) -> Text {
  "{(at % minutes_per_day / 60).zero_pad(2)}:{(at % 60).zero_pad(2)}"
}

pub fn moment(at: Minute) -> Text { "{day(at)} {time_of_day(at)}" }

// A moment, without its day if that's the same as an earlier one's.
pub fn since(earlier: Minute, at: Minute) -> Text {
  if date_of(earlier) == date_of(at) { time_of_day(at) } else { moment(at) }
}

pub fn period(from: Minute, to: Minute) -> Text { "{moment(from)} to {since(from, to)}" }

pub fn weekly_period(weekly: WeeklyPeriod) -> Text {
  [weekly.from, weekly.to].map(end => "{end.day.title} {time_of_day(end.time)}").join(" to ")
}

pub fn holiday(listed: Holiday) -> Text {
  if listed.name.is_empty() {
    full_date(listed.date)
  } else {
    "{full_date(listed.date)}, {listed.name}"
  }
}

pub fn office_hours(hours: OfficeHours) -> Text {
  "{time_of_day(hours.opens)} to {time_of_day(hours.closes)}"
}

pub fn noon_rule(rule: NoonRule) -> Text {
  "{time_of_day(rule.afternoon)} for a notice by noon, or else {time_of_day(rule.morning)} on the next working morning"
}

// Counted time, in days, hours and minutes. A part rate can leave a fraction of a minute, which is
// shown so that the figures always add up.
pub fn duration(ticks: Int) -> Text {
  minutes = ticks / full_rate
  (days, hours) = (minutes / minutes_per_day, minutes % minutes_per_day / 60)
  fraction = if ticks % full_rate == 0 {
    ""
  } else {
    ".{(ticks % full_rate).zero_pad(2)}".trim_suffix("0")
  }

  if minutes < 60 { return "{minutes}{fraction}m" }
  rest = "{(minutes % 60).zero_pad(2)}{fraction}m"
  if days == 0 { "{hours}h {rest}" } else { "{days}d {hours.zero_pad(2)}h {rest}" }
}

pub fn amount(cents: Int) -> Text {
  sign = if cents < 0 { "−" } else { "" }
  "{sign}{(cents.abs() / 100).with_commas()}.{(cents.abs() % 100).zero_pad(2)}"
}

pub fn change(cents: Int) -> Text {
  if cents > 0 { "+{amount(cents)}" } else { amount(cents) }
}

pub fn money(cents: Int, currency: Currency) -> Text { "{currency.code} {amount(cents)}" }

pub fn percentage(commission: Commission) -> Text {
  "{commission.text().without_trailing_zeros()}%"
}

test "times are written as a clerk would" {
  monday: Minute = 20_822 * 1440
  expect day_and_year(monday) == "Mon 4 Jan 2027"
  expect period(monday + 65, monday + 600) == "Mon 4 Jan 01:05 to 10:00"
  expect period(monday + 1439, monday + 1440) == "Mon 4 Jan 23:59 to Tue 5 Jan 00:00"
}

test "a length of time keeps its fraction of a minute" {
  expect [0, 4500, 6000, 6250, 144_105].map(duration)
    == ["0m", "45m", "1h 00m", "1h 02.5m", "1d 00h 01.05m"]
}

test "money has its commas, cents and sign" {
  expect money(123_456_705, :sgd) == "SGD 1,234,567.05"
  expect [-5, 0, 100].map(change) == ["−0.05", "0.00", "+1.00"]
}

test "a percentage has only the decimals that it needs" {
  given: List<Commission> = [0.05, 1.25, 2.5, 10]
  expect given.map(percentage) == ["0.05%", "1.25%", "2.5%", "10%"]
}
