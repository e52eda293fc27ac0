// Reads dates as port agents write them. In figures the day comes first, as it does in Singapore.
import time { Date }
import ./tokens { Line }

const weekdays: List<Text> = [
  "monday", "tuesday", "wednesday", "thursday", "friday", "saturday", "sunday",
]

// A date this close to the diary's last is taken to be in the same call.
const same_call_days = 7

const ordinals: List<Text> = ["st", "nd", "rd", "th"]

// Something that's written like a date. `date` is none if there's no such day, as on 31/02/2027.
pub data Written { date: Date?, end: Int }

// The diary's latest date, or else today's. It supplies a year that's left out.
pub data Near { date: Date, is_in_diary: Bool = false }

pub fn date_at(line: Line, index: Int, near: Near) -> Written? {
  if line.is_joined(index)
      and line.number(index - 2, 1, 9) is not none
      and line.at(index - 1) != "-" {
    return none
  }

  written_at(line, index, near)
}

// The same, where it's known that what comes before isn't the start of a longer number.
pub fn written_at(line: Line, index: Int, near: Near) -> Written? {
  if in_figures(line, index, near) is some(written) { return written }
  with_month_name(line, index, near)
}

pub fn is_weekday(word: Str) -> Bool { weekday_named(word) is not none }

pub fn is_heading_word(word: Str) -> Bool { word is "date" | "day" | "on" or is_weekday(word) }

// Monday is 1.
pub fn weekday_named(word: Str) -> Int? {
  if word.size < 3 { return none }
  (try weekdays.find_where(day => day.starts_with(word))) + 1
}

// 2027-01-04, 04/01/2027, 4.1.27 or 04/01.
fn in_figures(line: Line, index: Int, near: Near) -> Written? {
  separator = line.at(index + 1)
  if separator is not ("/" | "-" | ".") or not line.is_joined(index + 2) { return none }
  month = try line.number(index + 2, 1, 2)

  if line.at(index + 3) != separator or not line.is_joined(index + 4) {
    if separator != "/" or line.at(index + 2).size != 2 { return none }
    return Written { date: nearest(month, try line.number(index, 2, 2), near), end: index + 3 }
  }

  if line.number(index, 4, 4) is some(year) {
    return Written { date: day_of(year, month, try line.number(index + 4, 1, 2)), end: index + 5 }
  }

  day = try line.number(index, 1, 2)
  Written { date: day_of(try year_at(line, index + 4), month, day), end: index + 5 }
}

// 4 Jan 2027, 4th January, 04-Jan-27 or Jan 4, 2027.
fn with_month_name(line: Line, index: Int, near: Near) -> Written? {
  if month_named(line.at(index)) is some(month) {
    day = try line.number(index + 1, 1, 2)
    if line.at(index + 2) == ":" { return none }
    return with_year(line, skip(line, index + 2, ordinals), month, day, near)
  }

  day = try line.number(index, 1, 2)
  month_index = skip(line, skip(line, index + 1, ordinals), ["-", "/", "of"])
  with_year(line, month_index + 1, try month_named(line.at(month_index)), day, near)
}

fn with_year(line: Line, index: Int, month: Int, day: Int, near: Near) -> Written {
  if line.at(index) is "-" | "/"
      and line.is_joined(index + 1)
      and year_at(line, index + 1) is some(year) {
    return Written { date: day_of(year, month, day), end: index + 2 }
  }

  year_index = skip(line, index, [",", "."])
  assumed = nearest(month, day, near)
  if line.number(year_index, 2, 2) is some(short)
      and line.at(year_index + 1) is not (":" | ".")
      and could_be_year(2000 + short, near) {
    return Written { date: day_of(2000 + short, month, day), end: year_index + 1 }
  }

  // In "4 Jan 2030 Rain" the figures are a time. With no word after them they're a year, unless the
  // diary has already reached about that day, and 2030 is nowhere near its year.
  starts_range = line.at(year_index + 1) is "-" | "–" | "/" and line.is_joined(year_index + 1)
  is_time = starts_range or line.at(year_index + 1) is "h" | "hr" | "hrs"
  is_same_call = near.is_in_diary
    and assumed is some(date)
    and time.days_between(near.date, date).abs() <= same_call_days
  if line.number(year_index, 4, 4) is some(year)
      and 2000 <= year <= 2099
      and not is_time
      and not (is_same_call and year < 2060 and not could_be_year(year, near)) {
    next = line.tokens.get(skip(line, year_index + 1, [",", "(", "at"]))
    if next?.kind != :word or is_weekday(next?.text else "") or could_be_year(year, near) {
      return Written { date: day_of(year, month, day), end: year_index + 1 }
    }
  }

  Written { date: assumed, end: index }
}

fn could_be_year(year: Int, near: Near) -> Bool { (year - near.date.year).abs() <= 1 }

fn year_at(line: Line, index: Int) -> Int? {
  if line.number(index, 2, 2) is some(short) { return 2000 + short }
  line.number(index, 4, 4)
}

pub fn month_named(word: Str) -> Int? {
  if word.size < 3 { return none }
  (try time.month_names.find_where(name => name.lower_ascii().starts_with(word))) + 1
}

// The day with this month and number that's closest to `near`, so that 1 Jan follows 31 Dec.
fn nearest(month: Int, day: Int, near: Near) -> Date? {
  candidates = [-1, 0, 1].filter_map(years => day_of(near.date.year + years, month, day))
  try candidates.min_by(date => time.days_between(near.date, date).abs())
}

fn day_of(year: Int, month: Int, day: Int) -> Date? {
  if 1970 <= year <= 2099 { Date.of(year, month, day) } else { none }
}

fn skip(line: Line, index: Int, choices: [Text]) -> Int {
  if line.has_one_of(index, choices) { index + 1 } else { index }
}
