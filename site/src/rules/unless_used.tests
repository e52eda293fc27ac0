// Diaries that could give a wrong final bill where calendar time counts if it's used.
import ./calendar { holiday_on, january }
import ./call { Call }
import ./terms { Terms }
import ./weekend { account_for, call_under, figures_for, final_bill, unended_diary, weekend_terms }

const unless_used = Terms { ..weekend_terms, used_rate: 100 }

test "work with no end isn't charged through the night without a query" {
  last_line = each(
    "1400 Stevedores knocked off",
    "1400 End of shift",
    "1400 Stopped for the day",
    "1400 Operations suspended",
    "",
  )
  call = call_under(unless_used, unended_diary.replace("1400 Stevedores knocked off", last_line))
  expect figures_for(call).owners.bill == 22_200_00 and account_for(call).queries.size == 1
  work = call.marks.map(mark => mark.reading(:owners)).filter(reading => reading.label == :work)
  expect work.size == 3 and work[1].start.at == january(10, 8) and work[1].end?.at == january(11, 8)
}

table Start  | words: Str {
  commenced  | "Commenced loading"
  resumed    | "Loading resumed"
  restarted  | "Restarted loading"
  with_gangs | "Gangs on board, resumed loading"
}

table Ending  | words: Str? {
  stopped     | "Stopped loading"
  knocked_off | "Stevedores knocked off"
  suspended   | "Operations suspended"
  untold      | none
}

type Hours = Int where 1 <= it <= 11
data Shift { from: Hours, hours: Hours, start: Start, ending: Ending }
data Day { shift: Shift?, is_holiday: Bool }

// These are the days from Friday on, and the work is completed on the day after them.
type Stay = List<Day> where 1 <= it.size <= 5

fn call_for(days: [Day]) -> Call {
  var text = "7 Jan 2027\n0900 NOR tendered"
  var terms = Terms { ..unless_used, exceptions_end: false }
  for index, day in days {
    text.add("\n{8 + index} Jan 2027")
    if day.is_holiday { terms.calendar.add_holiday(holiday_on(8 + index)) }
    shift = day.shift else continue
    text.add("\n{shift.from.zero_pad(2)}00 {shift.start.words}")
    if shift.ending.words is some(words) {
      text.add("\n{(shift.from + shift.hours).zero_pad(2)}00 {words}")
    }
  }

  call_under(
    terms,
    "{text}\n{8 + days.size} Jan 2027\n0800 Resumed loading\n1800 Completed loading",
  )
}

// Each hour from the notice to the end counts, unless it's calendar time that no shift worked.
fn true_bill(days: [Day]) -> Int {
  var hours = 0
  for hour in 7 * 24 + 9..(8 + days.size) * 24 + 18 {
    day = days.get(hour / 24 - 8)
    is_off = 9 * 24 + 12 <= hour < 11 * 24 + 8 or day?.is_holiday == true
    is_worked = hour >= (8 + days.size) * 24 + 8
      or day?.shift is some(shift) and shift.from <= hour % 24 < shift.from + shift.hours
    if is_worked or not is_off { hours += 1 }
  }

  (hours - 48) * if hours > 48 { 600_00 } else { 300_00 }
}

test "however its shifts end, a final bill charges for just the calendar time that was worked" (
  days: Stay,
) {
  call = call_for(days)
  if account_for(call).is_final { expect final_bill(call) == true_bill(days) }
  if days.all(day => day.shift is none or day.shift?.ending == :stopped) {
    expect account_for(call).is_final
  }
}
