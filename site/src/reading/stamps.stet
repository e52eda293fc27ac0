// Finds the times in a line of a diary, each with the date that's written beside it.
import ../rules/terms { minutes_per_day }
import ./bare_times
import ./dates { Near }
import ./lengths
import ./open_periods
import ./periods
import ./time_figures { Stamp, after_suffixes, figures_at, is_quantity, prepositions, range_signs }
import ./tokens { Line }

const fillers: List<Text> = [",", "(", ")", "|", ":", "t", "at", "@", "on", "from", "-", "–"]

// `heading` is a date that starts the line, and so names the day for the lines that follow. The
// stamps count their tokens in `line`, from which the periods' lengths have been taken out.
// `words_lead` is set if there are words before the first time.
pub data Stamped { line: Line, heading: dates.Written?, words_lead: Bool, stamps: List<Stamp> }

pub fn find(written: Line, near: Near) -> Stamped {
  var line = copy written, heading: dates.Written? = none, found = List<Stamp>()
  var index = 0, has_words = false, words_lead = false, waiting: (Int, dates.Written)? = none
  while index < line.tokens.size {
    if dates.date_at(line, index, near) is some(date) {
      if not has_words and found.is_empty() { heading = date }
      waiting = (index, date)
      index = date.end
    } else if time_at(line, index, waiting?.0, has_words, words_lead, found, near) is some(time) {
      var stamp = with_date(line, time, waiting.take(), near)
      is_end = found.last() is some(earlier) and periods.continues(line, earlier, stamp, near)
      could_close_period =
        is_end or open_periods.follows_from(line, stamp.first) and line.at(time.end) == ","

      // In "2200-2300, 5 Jan 0100-0200", the date is the second period's.
      if could_close_period
          and stamp.end > time.end
          and periods.next_date(line, time.end, near) is not none {
        stamp = time
      }

      if is_end { stamp.edge = :until }
      if is_end and edit found.last() is some(earlier) and earlier.edge == :alone {
        earlier.edge = :from
        share_meridiem(edit earlier, edit stamp)
        if lengths.end_after(line, earlier, stamp, near) is some(end) {
          line.tokens.remove_range(stamp.end, end)
        }
      }

      if could_close_period and stamp.end == time.end {
        waiting = periods.next_date(line, time.end, near)
      }

      index = if waiting is some((_, date)) { date.end } else { stamp.end }
      found.push(stamp)
    } else {
      if not is_filler(line, index) { waiting = none }
      if line.tokens[index].kind == :word and not dates.is_heading_word(line.at(index)) {
        has_words = true
        if found.is_empty() { words_lead = true }
      }

      index += 1
    }
  }

  Stamped { line, heading, words_lead, stamps: open_periods.recognize(line, found) }
}

// If only one end of a period says am or pm, the other is within twelve hours of it, unless each
// has its own date.
fn share_meridiem(edit from: Stamp, edit until: Stamp) {
  if from.date is not none and until.date is not none { return }
  half_day = minutes_per_day / 2
  if (until.minutes - from.minutes).floor_mod(minutes_per_day) <= half_day { return }
  match (from.half, until.half) {
    (:either, :by_meridiem) => from.minutes = (from.minutes + half_day) % minutes_per_day
    (:by_meridiem, :either) => until.minutes = (until.minutes + half_day) % minutes_per_day
    else => {}
  }
}

// Whether a token can stand between a date and its time.
fn is_filler(line: Line, index: Int) -> Bool {
  line.has_one_of(index, fillers) or dates.is_weekday(line.at(index))
}

// A time takes the date just before it, or else one just after it, as in "1700 on 24 Dec".
fn with_date(line: Line, time: Stamp, before: (Int, dates.Written)?, near: Near) -> Stamp {
  if before is some((first, date)) { return Stamp { ..time, first, date } }
  after = if line.at(time.end) is "on" | "," { time.end + 1 } else { time.end }
  date = dates.date_at(line, after, near) else return time

  // In "0800 10/12 trucks waiting", the figures aren't a date.
  could_be_a_fraction = after == time.end and date.end == after + 3 and line.at(after + 1) == "/"
  if date.date is none or could_be_a_fraction { return time }
  Stamp { ..time, end: date.end, date, is_date_after: true }
}

// Gives a date that comes after a time to the times before it too, as far back as midnight.
pub fn Stamped.spread_dates(edit self) {
  for index in reverse 1..@stamps.size {
    later = copy @stamps[index]
    edit earlier = @stamps[index - 1]
    is_same_day =
      earlier.minutes < later.minutes or earlier.minutes == later.minutes and later.edge != :until
    if later.is_date_after and earlier.date is none and is_same_day {
      (earlier.date, earlier.is_date_after) = (later.date, true)
    }
  }
}

// Four figures could be a weight, and "11.20" a draft. So those are times only where a time is
// expected, or where something beside them says so. `words_lead` is set on a line that has words
// before its first time.
fn time_at(
  line: Line,
  index: Int,
  date_first: Int?,
  has_words: Bool,
  words_lead: Bool,
  earlier: [Stamp],
  near: Near,
) -> Stamp? {
  figures = try figures_at(line, index)
  end = after_suffixes(line, figures.end)
  has_colon = figures.end > index + 1 and line.at(index + 1) == ":"
  if has_colon or end > figures.end { return Stamp { ..figures, end } }
  could_close_period = earlier.last() is some(last) and index <= last.end + 1
    or open_periods.follows_from(line, date_first else index)
  if is_quantity(line, figures)
      and not (could_close_period and periods.is_before_another(line, figures, near)) {
    return none
  }

  is_expected = not has_words or date_first is not none
  is_column = line.gap_before(index) is some(gap) and (gap.has('\t') or gap.contains("  "))
  follows_preposition = line.has_one_of(index - 1, prepositions)
  if is_expected or is_column or follows_preposition or starts_range(line, figures, near) {
    return figures
  }

  if open_periods.is_left_open(line, figures) { return figures }
  if words_lead and bare_times.follows_event(line, figures, earlier.last()) { return figures }
  last = try earlier.last()
  if follows(line, index, last) or open_periods.is_listed(line, figures, last) {
    figures
  } else {
    none
  }
}

fn starts_range(line: Line, figures: Stamp, near: Near) -> Bool {
  line.has_one_of(figures.end, range_signs)
    and figures_at(line, figures.end + 1) is some(second)
    and (not is_quantity(line, second) or periods.is_before_another(line, second, near))
}

// Whether the figures end a range that an earlier time began, or start the clause after it.
fn follows(line: Line, index: Int, earlier: Stamp) -> Bool {
  before = line.at(index - 1)
  if earlier.end == index - 1 and (range_signs.has(before) or before == "and") { return true }
  before is ";" | "," | "." and not line.is_joined(index) and line.at(index - 2) != "no"
}
