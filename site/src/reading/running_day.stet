// Keeps the running day, which a time is put on unless it has a date of its own.
import time { Date }
import ../rules/clock { Minute }
import ../rules/terms { minutes_per_day }
import ./dates { Near }
import ./line_times { day_of, minute_of }
import ./passages { Passage }
import ./phrase { DayFlag }
import ./stamps { Stamped }
import ./time_figures { Stamp }

pub type RunningDay {
  pub readonly near: Near,
  pub readonly day: Date? = none,
  is_assumed: Bool = false,
  // Whether the day was written before its times, and so heads the lines that follow.
  pub readonly is_under_heading: Bool = false,
  // Whether any line so far has begun with a date.
  has_headings: Bool = false,
  // The first time on the last timed line, and the start of the last period that it lists.
  previous: Minute? = none,
  last_start: Minute = 0,
}

pub fn RunningDay.new(pasted_on: Date) -> RunningDay {
  RunningDay { near: Near { date: pasted_on } }
}

// A line's times, one for each of its passages.
pub data Timing { times: List<Minute>, flag: DayFlag? }

pub fn RunningDay.follow_heading(edit self, date: Date?) {
  @begin(date)
  (@is_under_heading, @has_headings) = (true, true)
}

fn RunningDay.begin(edit self, date: Date?) {
  (@day, @is_assumed) = (date, false)
  if date is some(known) { @near = Near { date: known, is_in_diary: true } }
}

// In a diary with headings, "ETD 7 Jan 0600" only cites its day.
pub fn RunningDay.is_remark(self, found: Stamped) -> Bool {
  @has_headings
    and found.words_lead
    and found.stamps.first()?.date is some(written)
    and written.date != @day
}

// A remark goes by its own date, and moves no later line.
pub fn RunningDay.place_remark(self, line: [Passage]) -> Timing? {
  stamp = line[0].stamp
  first = try minute_of(try stamp.date?.date, stamp.minutes)
  timing_of(line_times.place(first, line).times, line, @flag_order(first))
}

// Any other line's first date becomes the running day, which then moves on with its list.
pub fn RunningDay.place_line(edit self, line: [Passage], has_heading: Bool) -> Timing? {
  stamp = line[0].stamp
  if stamp.date is some(written) {
    @begin(written.date)
    @is_under_heading = not stamp.is_date_after
  }

  first = try @place_first(stamp, has_heading)
  flag: DayFlag? = if @is_assumed { :day_assumed } else { @flag_order(first) }
  (@previous, @last_start) = (first, first)
  placed = line_times.place(first, line)
  for (start, listed) in placed.listed { @follow_listed(start, listed) }
  timing_of(placed.times, line, flag)
}

// A line's first time is on the running day, which moves on if the time falls back past midnight.
// A time that's only earlier than the end of a list hasn't, since a list may cover the whole day.
fn RunningDay.place_first(edit self, stamp: Stamp, has_heading: Bool) -> Minute? {
  day = try @day
  at = try minute_of(day, stamp.minutes)
  previous = @previous else return at
  is_same_day =
    stamp.date is none and not has_heading and @last_start <= try minute_of(day, minutes_per_day)
  if not is_same_day or at >= previous or @last_start - at <= minutes_per_day / 2 { return at }
  (@day, @is_assumed) = (day.plus_days(1), true)
  Minute.of(at + minutes_per_day)
}

// A later period in a list moves the running day, just as it would on a line of its own.
fn RunningDay.follow_listed(edit self, start: Minute, stamp: Stamp) {
  day = day_of(start, stamp)
  if stamp.date is not none {
    @begin(day)
  } else if @day != day {
    (@day, @is_assumed) = (day, true)
  }

  @last_start = start
}

fn RunningDay.flag_order(self, first: Minute) -> DayFlag? {
  if first < (@previous else 0) { :out_of_order } else { none }
}

// It's none unless every time has been placed. A flag on the first comes before any other.
fn timing_of(take times: List<Minute>, line: [Passage], first_flag: DayFlag?) -> Timing? {
  if times.size < line.size { return none }
  flag = if first_flag is none { line_times.flag_among(times, line) } else { first_flag }
  Timing { times, flag }
}
