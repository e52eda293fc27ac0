// Diaries that could give a wrong final bill where calendar time counts if it's used.
import ../explain
import ../reading/events
import ../testing/calls { account_of, figures_for, final_bill }
import ../testing/dates { holiday_on, january }
import ../testing/weekend_call {
  call_under, diary, long_weekend, noted_diary, unbroken_diary, unended_diary, weekend_terms,
  with_sunday,
}
import ./calendar { Calendar }
import ./call { Call }
import ./marks { Anchor, Dispute, Party }
import ./terms { Clause, Terms }

const unless_used = Terms { ..weekend_terms, used_rate: 100 }

// The second mark of cargo work.
const sunday_work = 3

fn questions(call: Call) -> List<Text> { account_of(call).queries.map(explain.question) }

fn end_on(edit call: Call, id: Int, words: Str) {
  phrase =
    call.diary().phrases.first_where(phrase => phrase.words == words) else panic("it's there")
  end = events.anchor(phrase)
  call.change_mark(id, mark => mark.move(:owners, :end, end))
}

fn typed(at: Int) -> Anchor { Anchor { at, words: "Agent", is_typed: true } }

test "work with no end isn't charged through the night without a query" {
  last_line = each(
    "1400 Stevedores knocked off",
    "1400 End of shift",
    "1400 Stopped for the day",
    "1400 Operations suspended",
    "",
  )
  call = call_under(unless_used, unended_diary.replace("1400 Stevedores knocked off", last_line))
  expect figures_for(call).owners.bill == 22_200_00 and account_of(call).queries.size == 1
  work = call.marks.map(mark => mark.reading(:owners)).filter(reading => reading.label == :work)
  expect work.size == 3 and work[1].start.at == january(10, 8) and work[1].end?.at == january(11, 8)
}

test "that query is answered by ending the work, or by confirming it until its times change" {
  var call = call_under(unless_used, unended_diary)
  call.change_mark(sunday_work, mark => mark.confirm_used_time())
  expect final_bill(call) == 22_200_00
  call.change_mark(sunday_work, mark => mark.move(:owners, :start, typed(january(10, 9))))
  expect account_of(call).queries is [:unconfirmed(_, :up_to_restart(_, _))]
  call = call_under(unless_used, unended_diary)
  end_on(edit call, sunday_work, "Stevedores knocked off")
  expect final_bill(call) == 11_400_00
}

test "it isn't raised unless used calendar time counts for more, and runs up to a restart" {
  expect final_bill(call_under(weekend_terms, unended_diary)) == 7800_00
  no_weekend = Terms { ..unless_used, calendar: Calendar {} }
  expect final_bill(call_under(no_weekend, unended_diary)) == 34_200_00
  stopped = unended_diary.replace("Stevedores knocked off", "Stopped loading")
  expect final_bill(call_under(unless_used, stopped)) == 11_400_00
  var same_rate = Terms { ..weekend_terms, used_rate: 50 }
  same_rate.clauses[:holiday] = Clause { rate: 50 }
  expect account_of(call_under(same_rate, unended_diary)).is_final
}

test "a night is queried once it's a holiday's" {
  text = diary.replace(
    "Tuesday 12 January 2027",
    "2200 Gangs off\nTuesday 12 January 2027\n0700 Commenced loading",
  )
  var call = call_under(unless_used, text)
  expect final_bill(call) == 11_400_00
  call.terms.calendar = long_weekend
  expect figures_for(call).owners.bill == 11_400_00
    and questions(call) == [
      "Cargo work, Mon 11 Jan 08:00 runs from calendar time up to “Commenced loading” (Tue 12 Jan 07:00), so that calendar time counts as used. When did the work before it stop?",
    ]
  end_on(edit call, 4, "Gangs off")
  expect final_bill(call) == 10_200_00
}

test "one minute of calendar time is enough, and the work has to reach the restart" {
  var call = call_under(unless_used, unended_diary)
  (late, early) = each((0, 0), (1, 0), (-1, 1))
  call.change_mark(sunday_work, mark => {
    mark.move(:owners, :start, typed(january(11, 7, 59) + late))
    mark.move(:owners, :end, typed(january(11, 8) - early))
  })

  expect account_of(call).is_final == (late > 0 or early > 0)
}

test "a restart that comes before the calendar time isn't asked about" {
  var call = call_under(unless_used, unended_diary)
  call.change_mark(2, mark => {
    mark.move(:owners, :start, typed(january(8, 10)))
    mark.move(:owners, :end, typed(january(9, 18)))
  })

  call.remove_mark(sunday_work)
  expect account_of(call).is_final
}

test "one party's work up to a restart is enough for a query, until it's given up" {
  var call = call_under(unless_used, unended_diary)
  claimant = each(Party.owners, Party.charterers)
  call.change_mark(sunday_work, mark => {
    mark.dispute(unless_used)
    mark.move(claimant.other(), :end, typed(january(10, 14)))
  })

  expect questions(call) is [only] and only.contains("in the {claimant.name}' reading")
  call.concede(sunday_work, claimant)
  expect final_bill(call) == 11_400_00
}

test "work that covers a whole day and reaches a restart has one query, and needs one answer" {
  text = unbroken_diary.replace("Tuesday", "0900 Resumed loading\nTuesday")
  var call = call_under(unless_used, text)
  expect account_of(call).queries is [:unconfirmed(_, :up_to_restart(_, _))]
  call.change_mark(2, mark => mark.confirm_used_time())
  expect final_bill(call) == 34_200_00
}

test "the diary's note of a holiday doesn't hide that day's work without a query" {
  call = call_under(Terms { ..unless_used, calendar: long_weekend }, noted_diary)
  expect figures_for(call).owners.bill == 1800_00 and account_of(call).queries.size == 1
}

// The mark of Monday's holiday.
const note = 4

test "that query is answered by removing the mark, or by confirming it until its times change" {
  var call = call_under(Terms { ..unless_used, calendar: long_weekend }, noted_diary)
  var without = copy call
  without.remove_mark(note)
  expect final_bill(without) == 11_400_00
  call.change_mark(note, mark => mark.confirm_used_time())
  expect final_bill(call) == 1800_00
  call.revise(call.text.replace("0000-2400", "0000-1800"))
  expect account_of(call).queries
    == [:unconfirmed(call.marks[note - 1], :worked_holiday(:owners, january(11, 8)))]
}

test "a worked holiday is queried if used time counts, whether or not the contract lists it" {
  even_if_used = Terms { ..weekend_terms, calendar: long_weekend }
  expect final_bill(call_under(even_if_used, noted_diary)) == -900_00
  unlisted = call_under(unless_used, noted_diary)
  expect figures_for(unlisted).owners.bill == 1800_00 and account_of(unlisted).queries.size == 1
}

test "a holiday isn't queried unless it has a minute of work in it" {
  idle = diary.replace("0800-1400 Loading", "0000-2400 Public holiday")
  expect final_bill(call_under(unless_used, idle)) == 7800_00
  (times, is_worked) =
    each(("0000-0800", false), ("0000-0801", true), ("1359-2400", true), ("1400-2400", false))
  call = call_under(unless_used, with_sunday("{times} Holiday"))
  expect account_of(call).is_final == not is_worked
}

test "the holiday and the work have to be in the same party's reading" {
  var call = call_under(unless_used, noted_diary)
  (claims_holiday, claims_work) =
    (each(Party.owners, Party.charterers), each(Party.owners, Party.charterers))
  for (id, claimant) in [(note, claims_holiday), (note + 1, claims_work)] {
    call.change_mark(id, mark => {
      mark.position =
        :disputed(Dispute { owners: mark.reading(:owners), charterers: mark.reading(:owners) })
      mark.relabel(claimant.other(), :no_exception)
    })
  }

  expect account_of(call).queries.size == Int(claims_holiday == claims_work)
  call.concede(note + 1, claims_work.other())
  expect questions(call) is [only] and only.contains("in the {claims_holiday.name}' reading")
  call.concede(note, claims_holiday)
  expect account_of(call).is_final
}

test "a mark that's work to one party and a worked holiday to the other has one query" {
  var call =
    call_under(unless_used, unended_diary.replace("1400 Steve", "0900-1000 Loading\n1400 Steve"))
  call.change_mark(sunday_work, mark => {
    mark.dispute(unless_used)
    mark.relabel(:charterers, :holiday)
  })

  expect account_of(call).queries.size == 1
  call.change_mark(sunday_work, mark => mark.confirm_used_time())
  expect account_of(call).is_final
}

table Start  | words: Str {
  commenced  | "Commenced loading"
  resumed    | "Loading resumed"
  restarted  | "Restarted loading"
  with_gangs | "Gangs on board, resumed loading"
}

table Ending  | words: Str? {
  stopped     | "Stopped loading"
  knocked_off | "Stevedores knocked off"
  suspended   | "Operations suspended"
  untold      | none
}

type Hours = Int where 1 <= it <= 11
data Shift { from: Hours, hours: Hours, start: Start, ending: Ending }

// The diary may note a holiday that the contract lists.
type Kind = plain | holiday | noted_holiday
data Day { shift: Shift?, kind: Kind }

// These are the days from Friday on, and the work is completed on the day after them.
type Stay = List<Day> where 1 <= it.size <= 5

fn call_for(days: [Day]) -> Call {
  var text = "7 Jan 2027\n0900 NOR tendered"
  var terms = Terms { ..unless_used, exceptions_end: false }
  for index, day in days {
    text.add("\n{8 + index} Jan 2027")
    if day.kind != :plain { terms.calendar.add_holiday(holiday_on(8 + index)) }
    if day.kind == :noted_holiday { text.add("\n0000-2400 Public holiday") }
    shift = day.shift else continue
    text.add("\n{shift.from.zero_pad(2)}00 {shift.start.words}")
    if shift.ending.words is some(words) {
      text.add("\n{(shift.from + shift.hours).zero_pad(2)}00 {words}")
    }
  }

  call_under(
    terms,
    "{text}\n{8 + days.size} Jan 2027\n0800 Resumed loading\n1800 Completed loading",
  )
}

// Each hour from the notice to the end counts, unless it's calendar time that no shift worked.
fn true_bill(days: [Day]) -> Int {
  var hours = 0
  for hour in 7 * 24 + 9..(8 + days.size) * 24 + 18 {
    day = days.get(hour / 24 - 8)
    is_off = 9 * 24 + 12 <= hour < 11 * 24 + 8 or day?.kind is some(:holiday | :noted_holiday)
    is_worked = hour >= (8 + days.size) * 24 + 8
      or day?.shift is some(shift) and shift.from <= hour % 24 < shift.from + shift.hours
    if is_worked or not is_off { hours += 1 }
  }

  (hours - 48) * if hours > 48 { 600_00 } else { 300_00 }
}

test "however a stay is written up, a final bill has just the calendar time that was worked" (
  days: Stay,
) {
  call = call_for(days)
  if account_of(call).is_final { expect final_bill(call) == true_bill(days) }
  if days.all(
    day => day.shift is none or day.shift?.ending == :stopped and day.kind != :noted_holiday
  ) {
    expect account_of(call).is_final
  }
}
