// Finds the times in a line of a diary, each with the date that's written beside it.
import ../rules/terms { minutes_per_day }
import ./bare_times
import ./dates { Near }
import ./lengths
import ./open_periods
import ./periods { Edge }
import ./tokens { Line }

pub const prepositions: List<Text> = [
  "at", "@", "from", "fm", "to", "till", "until", "since", "between",
]

pub const range_signs: List<Text> = ["-", "–", "—", "/", "~", "to", "till", "until"]
pub const suffixes: List<Text> = ["h", "hr", "hrs", "hours", "lt", "sgt"]
const units: List<Text> = ["mt", "t", "ton", "tons", "tonnes", "cbm", "bbls", "kg", "bags", "%"]
const fillers: List<Text> = [",", "(", ")", "|", ":", "t", "at", "@", "on", "from", "-", "–"]

// What a time says of its half of the day. "2:15" could be in either, and "1415" needs no "pm".
pub type Half = by_figures | either | by_meridiem

// A time of day in minutes, written in the tokens from `first` up to `end`.
pub data Stamp {
  first: Int,
  end: Int,
  minutes: Int,
  half: Half = :by_figures,
  date: dates.Written? = none,
  is_date_after: Bool = false,
  edge: Edge = :alone,
}

// `heading` is a date that starts the line, and so names the day for the lines that follow. The
// stamps count their tokens in `line`, from which the periods' lengths have been taken out.
// `words_lead` is set if there are words before the first time.
pub data Stamped { line: Line, heading: dates.Written?, words_lead: Bool, stamps: List<Stamp> }

pub fn find(written: Line, near: Near) -> Stamped {
  var line = copy written, heading: dates.Written? = none, found = List<Stamp>()
  var index = 0, has_words = false, words_lead = false, waiting: (Int, dates.Written)? = none
  while index < line.tokens.size {
    if dates.date_at(line, index, near) is some(date) {
      if not has_words and found.is_empty() { heading = date }
      waiting = (index, date)
      index = date.end
    } else if time_at(line, index, waiting?.0, has_words, words_lead, found, near) is some(time) {
      var stamp = with_date(line, time, waiting.take(), near)
      is_end = found.last() is some(earlier) and periods.continues(line, earlier, stamp, near)
      could_close_period =
        is_end or open_periods.follows_from(line, stamp.first) and line.at(time.end) == ","

      // In "2200-2300, 5 Jan 0100-0200", the date is the second period's.
      if could_close_period
          and stamp.end > time.end
          and periods.next_date(line, time.end, near) is not none {
        stamp = time
      }

      if is_end { stamp.edge = :until }
      if is_end and edit found.last() is some(earlier) and earlier.edge == :alone {
        earlier.edge = :from
        share_meridiem(edit earlier, edit stamp)
        if lengths.end_after(line, earlier, stamp, near) is some(end) {
          line.tokens.remove_range(stamp.end, end)
        }
      }

      if could_close_period and stamp.end == time.end {
        waiting = periods.next_date(line, time.end, near)
      }

      index = if waiting is some((_, date)) { date.end } else { stamp.end }
      found.push(stamp)
    } else {
      if not is_filler(line, index) { waiting = none }
      if line.tokens[index].kind == :word and not is_heading_word(line.at(index)) {
        has_words = true
        if found.is_empty() { words_lead = true }
      }

      index += 1
    }
  }

  Stamped { line, heading, words_lead, stamps: open_periods.recognize(line, found) }
}

// If only one end of a period says am or pm, the other is within twelve hours of it, unless each
// has its own date.
fn share_meridiem(edit from: Stamp, edit until: Stamp) {
  if from.date is not none and until.date is not none { return }
  half_day = minutes_per_day / 2
  if (until.minutes - from.minutes).floor_mod(minutes_per_day) <= half_day { return }
  match (from.half, until.half) {
    (:either, :by_meridiem) => from.minutes = (from.minutes + half_day) % minutes_per_day
    (:by_meridiem, :either) => until.minutes = (until.minutes + half_day) % minutes_per_day
    else => {}
  }
}

// Whether a token can stand between a date and its time.
fn is_filler(line: Line, index: Int) -> Bool {
  line.has_one_of(index, fillers) or dates.is_weekday(line.at(index))
}

pub fn is_heading_word(word: Str) -> Bool {
  word is "date" | "day" | "on" or dates.is_weekday(word)
}

// A time takes the date just before it, or else one just after it, as in "1700 on 24 Dec".
fn with_date(line: Line, time: Stamp, before: (Int, dates.Written)?, near: Near) -> Stamp {
  if before is some((first, date)) { return Stamp { ..time, first, date } }
  after = if line.at(time.end) is "on" | "," { time.end + 1 } else { time.end }
  date = dates.date_at(line, after, near) else return time

  // In "0800 10/12 trucks waiting", the figures aren't a date.
  could_be_a_fraction = after == time.end and date.end == after + 3 and line.at(after + 1) == "/"
  if date.date is none or could_be_a_fraction { return time }
  Stamp { ..time, end: date.end, date, is_date_after: true }
}

// Gives a date that comes after a time to the times before it too, as far back as midnight.
pub fn Stamped.spread_dates(edit self) {
  for index in reverse 1..@stamps.size {
    later = copy @stamps[index]
    edit earlier = @stamps[index - 1]
    is_same_day =
      earlier.minutes < later.minutes or earlier.minutes == later.minutes and later.edge != :until
    if later.is_date_after and earlier.date is none and is_same_day {
      (earlier.date, earlier.is_date_after) = (later.date, true)
    }
  }
}

// Four figures could be a weight, and "11.20" a draft. So those are times only where a time is
// expected, or where something beside them says so. `words_lead` is set on a line that has words
// before its first time.
fn time_at(
  line: Line,
  index: Int,
  date_first: Int?,
  has_words: Bool,
  words_lead: Bool,
  earlier: [Stamp],
  near: Near,
) -> Stamp? {
  figures = try figures_at(line, index)
  end = after_suffixes(line, figures.end)
  has_colon = figures.end > index + 1 and line.at(index + 1) == ":"
  if has_colon or end > figures.end { return Stamp { ..figures, end } }
  could_close_period = earlier.last() is some(last) and index <= last.end + 1
    or open_periods.follows_from(line, date_first else index)
  if is_quantity(line, figures)
      and not (could_close_period and periods.is_before_another(line, figures, near)) {
    return none
  }

  is_expected = not has_words or date_first is not none
  is_column = line.gap_before(index) is some(gap) and (gap.has('\t') or gap.contains("  "))
  follows_preposition = line.has_one_of(index - 1, prepositions)
  if is_expected or is_column or follows_preposition or starts_range(line, figures, near) {
    return figures
  }

  if open_periods.is_left_open(line, figures) { return figures }
  if words_lead and bare_times.follows_event(line, figures, earlier.last()) { return figures }
  last = try earlier.last()
  if follows(line, index, last) or open_periods.is_listed(line, figures, last) {
    figures
  } else {
    none
  }
}

fn starts_range(line: Line, figures: Stamp, near: Near) -> Bool {
  line.has_one_of(figures.end, range_signs)
    and figures_at(line, figures.end + 1) is some(second)
    and (not is_quantity(line, second) or periods.is_before_another(line, second, near))
}

// Whether the figures end a range that an earlier time began, or start the clause after it.
fn follows(line: Line, index: Int, earlier: Stamp) -> Bool {
  before = line.at(index - 1)
  if earlier.end == index - 1 and (range_signs.has(before) or before == "and") { return true }
  before is ";" | "," | "." and not line.is_joined(index) and line.at(index - 2) != "no"
}

// 1415, 14:15, 14.15, 14h15, 14:15:00, 2:15 pm or 2pm.
pub fn figures_at(line: Line, index: Int) -> Stamp? {
  if line.number(index, 4, 4) is some(figures) {
    return stamp_of(line, index, index + 1, figures / 100, figures % 100)
  }

  hour = try line.number(index, 1, 2)
  has_minutes = line.at(index + 1) is ":" | "." | "h" and line.is_joined(index + 2)
  minute = if has_minutes { try line.number(index + 2, 2, 2) } else { 0 }
  has_seconds = line.at(index + 3) == ":"
    and line.is_joined(index + 4)
    and line.number(index + 4, 2, 2) is not none
  end = index + if not has_minutes { 1 } else if has_seconds { 5 } else { 3 }
  stamp = try stamp_of(line, index, end, hour, minute)
  if stamp.half == :by_meridiem { return stamp }
  if not has_minutes { return none }
  Stamp { ..stamp, half: if 1 <= hour <= 12 { :either } else { :by_figures } }
}

// 2400 is the end of the day.
fn stamp_of(line: Line, first: Int, end: Int, hour: Int, minute: Int) -> Stamp? {
  minutes = hour * 60 + minute
  if minute >= 60 or minutes > minutes_per_day { return none }
  if line.at(end) is not ("am" | "pm") or not (1 <= hour <= 12) {
    return Stamp { first, end, minutes }
  }

  hours = hour % 12 + if line.at(end) == "pm" { 12 } else { 0 }
  Stamp { first, end, minutes: hours * 60 + minute, half: :by_meridiem }
}

pub fn after_suffixes(line: Line, index: Int) -> Int {
  var end = index
  while line.has_one_of(end, suffixes) or line.at(end) is "am" | "pm" { end += 1 }
  end
}

pub fn is_quantity(line: Line, figures: Stamp) -> Bool {
  has_decimals = line.at(figures.end) is "." | ","
    and line.is_joined(figures.end + 1)
    and line.number(figures.end + 1, 1, 3) is not none
  has_unit(line, figures) or has_decimals and not is_padded(line, figures)
}

pub fn has_unit(line: Line, figures: Stamp) -> Bool {
  is_metres = line.at(figures.end) is "m" | "metres" and line.at(figures.end + 2) != "v"
  (line.has_one_of(figures.end, units) or is_metres) and not is_padded(line, figures)
}

// Nobody writes a weight as 0800.
fn is_padded(line: Line, figures: Stamp) -> Bool {
  line.at(figures.first).size == 4 and line.at(figures.first).starts_with("0")
}
