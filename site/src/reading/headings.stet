// Tells when a line that isn't read as a heading may have been meant as one.
import time { Date }
import ./dates { Near }
import ./stamps
import ./tokens { Line }

// Whether a line has a date other than `running`, or is only another weekday, or only another day
// and month in figures.
pub fn names_another_day(line: Line, running: Date?, near: Near) -> Bool {
  for index in 0..line.tokens.size {
    if dates.date_at(line, index, near) is some(written) and written.date != running { return true }
  }

  said = line.tokens.filter(token => token.kind != :sign).map(token => token.text)
  is_another_weekday = said.any(word => {
    dates.weekday_named(word) is some(weekday) and running?.weekday() != weekday
  })

  match said.filter(word => not stamps.is_heading_word(word)).map(word => word.to_int()) {
    [] => is_another_weekday
    [some(day), some(month)] if 1 <= day <= 31 and 1 <= month <= 12 =>
      is_another_weekday or running?.day != day or running?.month != month
    else => false
  }
}
