// Tells when a line that isn't read as a heading may have been meant as one, or has a day that
// its times weren't put on.
import time { Date }
import ./dates { Near }
import ./stamps { Stamped }
import ./tokens { Line }

// Whether a line has a date other than `running`, or is only another weekday, or only another day
// and month in figures.
pub fn names_another_day(line: Line, running: Date?, near: Near) -> Bool {
  for index in 0..line.tokens.size {
    if dates.date_at(line, index, near) is some(written) and written.date != running { return true }
  }

  said = line.tokens.filter(token => token.kind != :sign).map(token => token.text)
  is_another_weekday = said.any(word => {
    dates.weekday_named(word) is some(weekday) and running?.weekday() != weekday
  })

  match said.filter(word => not dates.is_heading_word(word)).map(word => word.to_int()) {
    [] => is_another_weekday
    [some(day), some(month)] if 1 <= day <= 31 and 1 <= month <= 12 =>
      is_another_weekday or running?.day != day or running?.month != month
    else => false
  }
}

// Whether a line has a date that isn't among `days`, or begins with a weekday or a day and month
// that isn't.
pub fn names_day_outside(found: Stamped, days: [Date], near: Near) -> Bool {
  if dates_in(found, near).any(date => not days.any(day => day == date)) { return true }

  line = found.line
  for index in 0..(found.stamps.first()?.first else line.tokens.size) {
    if dates.weekday_named(line.at(index)) is some(weekday)
        and not days.any(day => day.weekday() == weekday) {
      return true
    }

    if day_and_month(line, index) is some(figures)
        and not found.stamps.any(stamp => stamp.first == index + 2)
        and not days.any(day => (day.day, day.month) == figures) {
      return true
    }

    is_lead_in = line.tokens[index].kind == :sign or dates.is_heading_word(line.at(index))
    if not is_lead_in { break }
  }

  false
}

// A date is none if there's no such day, or if some of its figures have been taken for a time.
fn dates_in(found: Stamped, near: Near) -> List<Date?> {
  var written = List<Date?>(), index = 0
  while index < found.line.tokens.size {
    // In "1800|05/01/2027", the date doesn't go on from a longer number.
    next = if found.stamps.any(stamp => stamp.end + 1 == index) {
      dates.written_at(found.line, index, near)
    } else {
      dates.date_at(found.line, index, near)
    }

    if next is some(date) {
      is_misread = found.stamps.any(stamp => stamp.date is none and index <= stamp.first < date.end)
      written.push(if is_misread { none } else { date.date })
    }

    index = next?.end else index + 1
  }

  written
}

// 5/1, 5-1 or 5.1, but not the row number in "5. 1 gang".
fn day_and_month(line: Line, index: Int) -> (Int, Int)? {
  (day, month) = (try line.number(index, 1, 2), try line.number(index + 2, 1, 2))
  is_parted =
    line.at(index + 1) == "/" or line.at(index + 1) is "-" | "." and line.is_joined(index + 2)
  if is_parted and 1 <= day <= 31 and 1 <= month <= 12 { (day, month) } else { none }
}
