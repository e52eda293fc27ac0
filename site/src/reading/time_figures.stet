// Reads figures as a time of day. Whether they're meant as one is for stamps.stet to say.
import ../rules/terms { minutes_per_day }
import ./dates
import ./tokens { Line }

pub const prepositions: List<Text> = [
  "at", "@", "from", "fm", "to", "till", "until", "since", "between",
]

pub const dashes: List<Text> = ["-", "–", "—"]
pub const range_signs: List<Text> = ["-", "–", "—", "/", "~", "to", "till", "until"]
pub const suffixes: List<Text> = ["h", "hr", "hrs", "hours", "lt", "sgt"]
const units: List<Text> = ["mt", "t", "ton", "tons", "tonnes", "cbm", "bbls", "kg", "bags", "%"]

// What a time says of its half of the day. "2:15" could be in either, and "1415" needs no "pm".
pub type Half = by_figures | either | by_meridiem

// A time stands alone, or is one end of a period such as "1415-1530". `onward` starts a period that
// is given no end, such as "1415-" or "from 1415".
//
// `column_from` starts a second period in a table's columns, as 1400 does in "| 1000-1130 |
// 1400-1500 |". That period is only queried. For all else, both its times are more ends of the
// first.
pub table Edge | begins_period: Bool | is_end: Bool | pairs_with_next: Bool {
  alone        | false               | false        | false
  from         | true                | false        | true
  until        | false               | true         | false
  onward       | true                | false        | false
  column_from  | false               | true         | true
}

// A time of day in minutes, written in the tokens from `first` up to `end`.
pub data Stamp {
  first: Int,
  end: Int,
  minutes: Int,
  half: Half = :by_figures,
  date: dates.Written? = none,
  is_date_after: Bool = false,
  edge: Edge = :alone,
}

// 1415, 14:15, 14.15, 14h15, 14:15:00, 2:15 pm or 2pm.
pub fn figures_at(line: Line, index: Int) -> Stamp? {
  if line.number(index, 4, 4) is some(figures) {
    return stamp_of(line, index, index + 1, figures / 100, figures % 100)
  }

  hour = try line.number(index, 1, 2)
  has_minutes = line.at(index + 1) is ":" | "." | "h" and line.is_joined(index + 2)
  minute = if has_minutes { try line.number(index + 2, 2, 2) } else { 0 }
  has_seconds = line.at(index + 3) == ":"
    and line.is_joined(index + 4)
    and line.number(index + 4, 2, 2) is not none
  end = index + if not has_minutes { 1 } else if has_seconds { 5 } else { 3 }
  stamp = try stamp_of(line, index, end, hour, minute)
  if stamp.half == :by_meridiem { return stamp }
  if not has_minutes { return none }
  Stamp { ..stamp, half: if 1 <= hour <= 12 { :either } else { :by_figures } }
}

// 2400 is the end of the day.
fn stamp_of(line: Line, first: Int, end: Int, hour: Int, minute: Int) -> Stamp? {
  minutes = hour * 60 + minute
  if minute >= 60 or minutes > minutes_per_day { return none }
  if line.at(end) is not ("am" | "pm") or not (1 <= hour <= 12) {
    return Stamp { first, end, minutes }
  }

  hours = hour % 12 + if line.at(end) == "pm" { 12 } else { 0 }
  Stamp { first, end, minutes: hours * 60 + minute, half: :by_meridiem }
}

pub fn after_suffixes(line: Line, index: Int) -> Int {
  var end = index
  while line.has_one_of(end, suffixes) or line.at(end) is "am" | "pm" { end += 1 }
  end
}

pub fn is_quantity(line: Line, figures: Stamp) -> Bool {
  has_decimals = line.at(figures.end) is "." | ","
    and line.is_joined(figures.end + 1)
    and line.number(figures.end + 1, 1, 3) is not none
  has_unit(line, figures) or has_decimals and not is_padded(line, figures)
}

pub fn has_unit(line: Line, figures: Stamp) -> Bool {
  is_metres = line.at(figures.end) is "m" | "metres" and line.at(figures.end + 2) != "v"
  (line.has_one_of(figures.end, units) or is_metres) and not is_padded(line, figures)
}

// Nobody writes a weight as 0800.
fn is_padded(line: Line, figures: Stamp) -> Bool {
  line.at(figures.first).size == 4 and line.at(figures.first).starts_with("0")
}
