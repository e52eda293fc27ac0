// The contract's calendar time: a weekly period, and holidays.
import time { Date }
import ./clock { Minute }
import ./terms { minutes_per_day }

const minutes_per_week = 7 * minutes_per_day
const longest_weekly_period = 4 * minutes_per_day
const most_holidays = 50

// A time of day, in minutes after midnight.
pub type DayMinute = Int where 0 <= it < 1440

pub table Weekday | title: Str  | days_after_monday: Int {
  monday          | "Monday"    | 0
  tuesday         | "Tuesday"   | 1
  wednesday       | "Wednesday" | 2
  thursday        | "Thursday"  | 3
  friday          | "Friday"    | 4
  saturday        | "Saturday"  | 5
  sunday          | "Sunday"    | 6
}

pub table Refusal   | reason: Str {
  no_length         | "A weekly period can't end when it starts."
  over_four_days    | "A weekly period can't last over four days."
  closes_too_soon   | "The office has to close after it opens."
  before_noon       | "The afternoon start can't be before 12:00."
  listed_already    | "That date is listed already."
  too_many_holidays | "There can't be more than 50 holidays."
}

pub data WeekTime { day: Weekday, time: DayMinute }

// How long before a minute this time of the week last came round.
fn WeekTime.minutes_before(self, minute: Int) -> Int {
  (minute - @in_first_week()).floor_mod(minutes_per_week)
}

// Minutes are counted from the start of 1970, which was a Thursday.
fn WeekTime.in_first_week(self) -> Int {
  (@day.days_after_monday - Weekday.thursday.days_after_monday) * minutes_per_day + @time
}

fn minutes_between(from: WeekTime, to: WeekTime) -> Int { from.minutes_before(to.in_first_week()) }

// It covers the minutes from `from` up to, but not including, `to`.
pub data WeeklyPeriod { from: WeekTime, to: WeekTime }
  where 0 < minutes_between(from, to) <= longest_weekly_period

pub fn WeeklyPeriod.new(from: WeekTime, to: WeekTime) -> WeeklyPeriod {
  claim succeeds == (from != to and minutes_between(from, to) <= 4 * 24 * 60)
  claim if succeeds { result.from == from and result.to == to }

  if from == to { fail Refusal.no_length }
  if minutes_between(from, to) > longest_weekly_period { fail Refusal.over_four_days }
  WeeklyPeriod { from, to }
}

// The period is under way if it has started since it last ended.
pub fn WeeklyPeriod.covers(self, minute: Minute) -> Bool {
  @from.minutes_before(minute) < @to.minutes_before(minute)
}

pub data Holiday { key date: Date, name: Text = "" }

fn Holiday.start(self) -> Int { @date.day_number() * minutes_per_day }

pub data Calendar { weekly: WeeklyPeriod? = none, holidays: List<Holiday> = [] }
  where holidays.size <= most_holidays
    and holidays.all(one => holidays.count(other => other.date == one.date) <= 1)

pub fn Calendar.add_holiday(edit self, holiday: Holiday) {
  spec listed = old @holidays
  claim succeeds == (listed.size < 50 and listed.all(other => other.date != holiday.date))
  claim @holidays == if succeeds { listed + [holiday] } else { listed }
  claim @weekly == old @weekly

  if @holidays.any(other => other.date == holiday.date) { fail Refusal.listed_already }
  if @holidays.size == most_holidays { fail Refusal.too_many_holidays }
  @holidays.push(holiday)
}

pub fn Calendar.remove_holiday(edit self, date: Date) {
  @holidays.retain(holiday => holiday.date != date)
}

pub fn Calendar.holiday_at(self, minute: Minute) -> read Holiday? {
  @holidays.first_where(holiday => holiday.date.day_number() == minute / minutes_per_day)
}

// What calendar time is, apart from the code that finds it.
pub spec fn is_calendar_time(calendar: Calendar, minute: Int) -> Bool {
  opaque

  (any holiday in calendar.holidays { holiday.date.day_number() == minute.floor_div(1440) })
    or calendar.weekly is some(period) and is_in_period(period, minute)
}

spec fn is_in_period(period: WeeklyPeriod, minute: Int) -> Bool {
  since_monday = (minute + 3 * 1440).floor_mod(7 * 1440)
  from = period.from.day.days_after_monday * 1440 + period.from.time
  to = period.to.day.days_after_monday * 1440 + period.to.time
  if from < to { from <= since_monday < to } else { from <= since_monday or since_monday < to }
}

pub fn Calendar.covers(self, minute: Minute) -> Bool {
  claim result == is_calendar_time(self, minute)

  @weekly is some(period) and period.covers(minute) or @holiday_at(minute) is not none
}

pub spec fn is_whole_day(calendar: Calendar, day: Int) -> Bool {
  every minute in day * 1440..(day + 1) * 1440 { is_calendar_time(calendar, minute) }
}

// Where the first day begins that lies between two times, and is calendar time throughout.
pub fn Calendar.first_whole_day(self, from: Minute, to: Minute) -> Minute? {
  claim (result is none)
    == every day in from.ceil_div(1440)..to / 1440 { not is_whole_day(self, day) }

  for day in from.ceil_div(minutes_per_day)..to / minutes_per_day {
    // The gap between two weekly periods is too long to fit inside a day.
    midnight = day * minutes_per_day
    if @covers(midnight) and @covers(midnight + minutes_per_day - 1) {
      prove is_whole_day(self, day)
      return midnight
    }
  }

  none
}

// The first minute of calendar time from `from` up to, but not including, `to`.
pub fn Calendar.first_minute(self, from: Minute, to: Minute) -> Minute? {
  claim if result is some(first) { from <= first < to and is_calendar_time(self, first) }
  claim every minute in from..(result else to) { not is_calendar_time(self, minute) }

  var at = from
  while at < to {
    if @covers(at) { return at }
    at = @next_change(at, to)
  }

  none
}

// The first time after `after` at which the period or a holiday starts or stops, or else `limit`.
pub fn Calendar.next_change(self, after: Minute, limit: Minute) -> Minute {
  require after < limit
  claim after < result <= limit
  claim every minute in after..result {
    is_calendar_time(self, minute) == is_calendar_time(self, after)
  }

  var next = limit
  if @weekly is some(period) {
    longest_ago = max(period.from.minutes_before(after), period.to.minutes_before(after))
    next = min(next, after - longest_ago + minutes_per_week)
  }

  prove if @weekly is some(period) {
    every minute in after..next { is_in_period(period, minute) == is_in_period(period, after) }
  }

  for holiday in @holidays {
    start = holiday.start()
    if start > after { next = min(next, start) }
    if start + minutes_per_day > after { next = min(next, start + minutes_per_day) }
  }

  next
}
