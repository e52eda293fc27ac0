// Days and times for the tests of the contract's calendar.
import time { Date }
import ../rules/calendar { Holiday, WeekTime, WeeklyPeriod }
import ../rules/clock { Minute }

// A time in January 2027, whose 8th is a Friday.
pub fn january(day: Int, hour: Int, minute: Int = 0) -> Minute {
  (Date { year: 2027, month: 1, day: 1 }.day_number() + day - 1) * 1440 + hour * 60 + minute
}

pub fn holiday_on(day: Int, name: Str = "") -> Holiday {
  Holiday { date: Date.from_day_number(january(day, 0) / 1440), name }
}

pub const weekend = WeeklyPeriod {
  from: WeekTime { day: :saturday, time: 12 * 60 },
  to: WeekTime { day: :monday, time: 8 * 60 },
}
