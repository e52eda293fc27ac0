// A clerk who works through the contract's calendar a minute at a time, to check the page against.
import time { Date }
import ../testing/cases { Share, case_of, differing, event }
import ../testing/dates { holiday_on, january }
import ./calendar { Calendar, WeekTime, Weekday, WeeklyPeriod }
import ./marks { Party, Position, Reading }
import ./notice { NoonRule, OfficeHours }
import ./terms { Clause, Commission, Hours, Label, Terms }

fn is_off(terms: Terms, minute: Int) -> Bool {
  date = Date.from_day_number(minute / 1440)
  if terms.calendar.holidays.any(holiday => holiday.date == date) { return true }
  period = terms.calendar.weekly else return false
  now = (date.weekday() - 1, minute % 1440)
  from = (Int(period.from.day), Int(period.from.time))
  to = (Int(period.to.day), Int(period.to.time))
  if from < to { from <= now and now < to } else { from <= now or now < to }
}

fn covering(readings: [Reading], minute: Int) -> List<Label> {
  readings
    .filter(reading => reading.end is some(end) and reading.start.at <= minute < end.at)
    .map(reading => reading.label)
}

fn start_of(terms: Terms, readings: [Reading]) -> Int {
  tendered = Int(readings[0].start.at)
  var due = tendered
  if terms.office_hours is some(hours) {
    while not (hours.opens <= due % 1440 <= hours.closes) or is_off(terms, due) { due += 1 }
  }

  if not terms.has_noon_rule {
    due += terms.notice.units * 60 / 100
  } else if due % 1440 <= 720 {
    while due % 1440 != terms.noon_rule.afternoon { due += 1 }
  } else {
    while due % 1440 != 0 { due += 1 }
    while due % 1440 != terms.noon_rule.morning or is_off(terms, due) { due += 1 }
  }

  for minute in tendered..due {
    if terms.work_starts_clock and covering(readings, minute).has(:work) { return minute }
  }

  due
}

fn time_used(terms: Terms, readings: [Reading], end: Int) -> Int {
  allowed = (terms.hours?.units else 0) * 60
  var used = 0
  for minute in start_of(terms, readings)..end {
    labels = covering(readings, minute)
    var rates = labels.map(label => terms.clause(label).rate)
    if is_off(terms, minute) {
      holiday = terms.clause(:holiday).rate
      rates.push(if labels.has(:work) { max(holiday, terms.used_rate) } else { holiday })
    }

    used += if terms.exceptions_end and used >= allowed { 100 } else { rates.min() else 100 }
  }

  used
}

// A minute over costs a dollar, and one saved earns another. So a tick is worth a cent either way.
fn bill_of(terms: Terms, used: Int) -> Int {
  gross = used - (terms.hours?.units else 0) * 60
  if gross <= 0 { return gross }
  (cents, rest) = (gross * terms.commission.units / 10_000, gross * terms.commission.units % 10_000)
  gross - if rest >= 5000 { cents + 1 } else { cents }
}

// Times fall on a few hours, or a minute after, so that they often meet and just miss.
type Few = Int where 0 <= it < 6
type Day = Int where 0 <= it < 7
data Time { watch: Few, is_late: Bool }
data Span { day: Day, time: Time, length: Few, is_in_days: Bool }
type Kind = work | rain | strike

fn Time.minutes(self) -> Int { @watch * 240 + Int(@is_late) }

fn Span.reading(self, kind: Kind) -> Reading {
  from = january(4 + @day, 0) + @time.minutes()
  label = Label.from_name(kind.name) else panic("each kind is a label")
  event(label, from, from + @length * if @is_in_days { 1440 } else { 240 })
}

data Contract {
  weekly: (Weekday, Time, Weekday, Time),
  holidays: Set<Day>,
  holiday_share: Share,
  used_share: Share,
  office_hours: (Time, Time),
  notice_hours: Few,
  noon_rule: (Few, Time)?,
  work_starts_clock: Bool,
  days_allowed: Day,
  exceptions_end: Bool,
  commission: Commission,
}

// A term that the page would refuse is left off.
fn Contract.terms(self) -> Terms {
  from = WeekTime { day: @weekly.0, time: @weekly.1.minutes() }
  to = WeekTime { day: @weekly.2, time: @weekly.3.minutes() }
  weekly = (some(WeeklyPeriod(from, to))) catch _ { none }
  var terms = Terms {
    hours: Hours.units(@days_allowed * 2400),
    demurrage: 1440,
    despatch: 1440,
    commission: @commission,
    exceptions_end: @exceptions_end,
    calendar: Calendar { weekly },
    used_rate: @used_share.rate,
    office_hours: (some(
      OfficeHours(@office_hours.0.minutes(), @office_hours.1.minutes())
    )) catch _ {
      none
    },
    notice: Hours.units(@notice_hours * 600),
    work_starts_clock: @work_starts_clock,
  }

  for day in @holidays { terms.calendar.add_holiday(holiday_on(5 + day)) }
  terms.clauses[:holiday] = Clause { rate: @holiday_share.rate }
  if @noon_rule is some((hours, morning)) {
    terms.has_noon_rule = true
    terms.noon_rule = NoonRule(720 + hours * 60, morning.minutes())
  }

  terms
}

type Events = List<(Span, Kind, Kind)> where it.size <= 4

test "each party's clock agrees with a clerk who counts minute by minute" (
  contract: Contract,
  tendered: (Day, Time),
  events: Events,
) {
  (terms, end) = (contract.terms(), january(12, 0))
  laytime = event(:laytime, january(4 + tendered.0, 0) + tendered.1.minutes(), end)
  var positions: List<Position> = [:agreed(laytime)]
  for (span, owners, charterers) in events {
    positions.push(differing(span.reading(owners), span.reading(charterers)))
  }

  case = case_of(terms, positions)
  for party in Party.all {
    readings = case.readings(party)
    run = case.reckon(readings).run
    expect run.laytime.start == min(start_of(terms, readings), end)
    expect run.used == time_used(terms, readings, end)
    expect case.reckon(readings).bill == bill_of(terms, run.used)
  }
}
