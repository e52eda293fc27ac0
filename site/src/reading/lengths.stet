// Finds a period's length, as in "1400  1500  01:00  Rain". It looks like a time, but isn't one.
import time
import ../rules/terms { minutes_per_day }
import ./dates { Near }
import ./open_periods
import ./periods
import ./time_figures { Stamp, after_suffixes, is_quantity }
import ./tokens { Line }

// These can stand between a period and its length. A comma would begin another clause.
const signs: List<Text> = ["|", "(", "=", ":", "/", "-", "–", "—"]

// Takes a period's length out of its line, so that the rest reads as if it had never been there.
pub fn remove(edit line: Line, from: Stamp, until: Stamp, near: Near) {
  if end_after(line, from, until, near) is some(end) { line.tokens.remove_range(until.end, end) }
}

// Where the length that comes straight after a period ends, if there is one.
fn end_after(line: Line, from: Stamp, until: Stamp, near: Near) -> Int? {
  first = if line.has_one_of(until.end, signs) { until.end + 1 } else { until.end }
  figures = try hours_and_minutes(line, first)
  is_quantity = is_quantity(line, figures) and not periods.is_before_another(line, figures, near)
  if is_quantity or not is_length(figures.minutes, from, until) { return none }

  length = Stamp { ..figures, end: after_suffixes(line, figures.end) }
  if begins_period(line, until, length, near) { return none }
  if line.at(until.end) == "(" and line.at(length.end) == ")" { length.end + 1 } else { length.end }
}

// 0130, 01:30, 1.30, 1h30 or 01:30:00. Unlike a time of day, it may pass 24 hours.
fn hours_and_minutes(line: Line, first: Int) -> Stamp? {
  var hours = 0, minutes = 0, end = first + 1
  if line.number(first, 4, 4) is some(figures) {
    (hours, minutes) = (figures / 100, figures % 100)
  } else if line.at(first + 1) is ":" | "." | "h" and line.is_joined(first + 2) {
    (hours, minutes) = (try line.number(first, 1, 3), try line.number(first + 2, 2, 2))
    end = if line.at(first + 3) == ":" and line.at(first + 4) == "00" {
      first + 5
    } else {
      first + 3
    }
  } else {
    return none
  }

  if minutes >= 60 or line.at(end) is "am" | "pm" { return none }
  Stamp { first, end, minutes: hours * 60 + minutes }
}

fn is_length(minutes: Int, from: Stamp, until: Stamp) -> Bool {
  by_clock = until.minutes - from.minutes
  last_day = until.date?.date else {
    return minutes == if by_clock < 0 { by_clock + minutes_per_day } else { by_clock }
  }

  // The line doesn't say how many days have passed.
  first_day = from.date?.date else return (minutes - by_clock) % minutes_per_day == 0
  minutes == by_clock + time.days_between(first_day, last_day) * minutes_per_day
}

// In "01:00 / 1600-1700", the slash comes before a period, and isn't inside one.
fn begins_period(line: Line, until: Stamp, figures: Stamp, near: Near) -> Bool {
  if open_periods.is_empty_cell(line, figures.end) { return false }
  if periods.is_spaced_slash(line, figures.end)
      and periods.sign_of(line, figures.end + 1, near) is some(sign)
      and not periods.is_spaced_slash(line, sign) {
    return false
  }

  periods.begins_at(line, figures.first, near) or periods.begins_another(line, until, figures, near)
}
