// The day that each line is put on, from the pasted text to the bill and its queries.
import ../rules/call { Call }
import ../testing/calls { approving, outcome }
import ../testing/dates { january }
import ../testing/usual_call { adding, pasted, usual_diary }

test "a remark about another day moves no later line, and is queried" {
  remark = each("ETD 7 Jan 0600", "Master's remark: NOR was tendered at 0600 on 4 Jan")
  call = adding("", next_day: remark)
  expect outcome(call) == ["7,200.00", remark]
  expect outcome(approving(call)) == ["7,200.00"]
}

test "it isn't queried as the last line, and a date that begins a line still sets the day" {
  text = each(
    "{usual_diary}\nETD 7 Jan 0600",
    usual_diary.replace("5 Jan 2027", "5 Jan 0900 Hold 2 opened"),
  )
  expect outcome(pasted(text)) == ["7,200.00"]
}

// Each of these begins with words, and dates its first time.
table Remark | text: Str {
  date_first | "ETD <date> <time>"
  date_after | "Master's remark: NOR was tendered at <time> on <date>"
  period     | "Surveyor booked from <time> on <date> to 2400"
  list       | "Pilots off duty <date> <time>-2400, 0100-0200"
  with_year  | "- Certificate expires: <date> 2028 <time>"
}

// No entry is on any of these days.
table Cited  | text: Str {
  day_before | "3 Jan"
  weeks_on   | "25 Jan"
  last_year  | "20 Dec"
}

type Hour = Int where 0 <= it <= 23

// An entry's hour may fall back, and so pass midnight with no new date.
type Row =
  | heading
  | dated_entry(Hour)
  | entry(Hour)
  | overnight(Hour)
  | remark(form: Remark, day: Cited, hour: Hour)

type Rows = List<Row> where it.size <= 8

fn Row.write(self, index: Int) -> Text {
  match self {
    :heading => "{5 + index} Jan"
    :dated_entry(hour) => "{5 + index} Jan {hour.zero_pad(2)}15 Draft checked"
    :entry(hour) => "{hour.zero_pad(2)}15 Draft checked"
    :overnight(hour) => "Draft checked from {hour.zero_pad(2)}15 to 0100 on {6 + index} Jan"
    :remark(form, day, hour) =>
      form.text.replace("<date>", day.text).replace("<time>", "{hour.zero_pad(2)}:{10 + index}")
  }
}

fn month_with(lines: [Text]) -> Call {
  pasted("4 Jan 2027\n0600 NOR tendered\n{lines.join("\n")}\n30 Jan 1800 Completed loading")
}

fn written(rows: [Row]) -> List<Text> {
  List.filled_by(rows.size, index => rows[index].write(index))
}

test "a diary's entries are on the same days with its remarks as without them" (rows: Rows) {
  lines = written(rows)
  without: List<Text> = List.filled_by(rows.size, index => {
    if rows[index] is :remark(..) { "" } else { lines[index] }
  })

  entries = month_with(without).diary().phrases
  expect month_with(lines).diary().phrases.filter(phrase => {
    entries.any(entry => entry.line_number == phrase.line_number)
  }) == entries
}

test "a remark is queried exactly when an entry under it has to do without a date" (rows: Rows) {
  lines = written(rows)
  queried = outcome(month_with(lines))
  for index, row in rows {
    if row is not :remark(..) { continue }
    next = rows[index..].first_where(other => other is not :remark(..))
    expect queried.has(lines[index]) == (next is some(:entry(_) | :overnight(_)))
  }
}

test "a remark doesn't stand in for a heading that wasn't read, or for an earlier remark" {
  first = each("Log for 5 Jan", "Hold 2 opened at 0600 on 5 Jan")
  call = pasted(usual_diary.replace("5 Jan 2027", "{first}\nETD 7 Jan 0600"))
  expect outcome(call) == ["−3,600.00", first, "ETD 7 Jan 0600"]
}

test "a line that dates its time on the running day is no remark, and answers for those above" {
  call = adding("", next_day: "ETD 7 Jan 0600\nHold 2 opened at 0900 on 5 Jan")
  expect outcome(call) == ["7,200.00"]
}

test "in a diary with no headings, each dated line still sets the day" {
  text = "NOR tendered 4 Jan 2027 0600\nCommenced loading at 0800 on 5 Jan\n1800 Completed loading"
  expect outcome(pasted(text)) == ["7,200.00"]
}

fn ending_with(line: Str) -> Call {
  pasted(usual_diary.replace("5 Jan 2027\n1800 Completed loading", line))
}

test "a timed line is queried if its day is passed over, until that's given a heading" {
  line = each(
    "Completed loading at 1800 on Tuesday 5 Jan 2027",
    "1800 Completed loading on 5 Jan",
    "Completed loading 1800 (5 Jan 2027)",
    "Completed loading: 1800 hrs / 05.01.2027",
    "1800 | 05/01/2027 | Completed loading",
    "5/1 1800 Completed loading",
    "Tue 1800 Completed loading",
  )
  var call = ending_with(line)
  expect outcome(call) == ["−3,600.00", line]
  expect outcome(approving(call)) == ["−3,600.00"]
  call.revise(call.text.replace(line, "5 Jan\n{line}"))
  expect outcome(call) == ["7,200.00"]
}

test "a date that's read with its time isn't" {
  expect outcome(ending_with("Completed loading at 1800 on 5 Jan 2027")) == ["7,200.00"]
}

table Spelling | text: Str {
  in_full      | "<weekday> <day> January 2027"
  short        | "<day> Jan"
  month_first  | "Jan <day>th"
  slashed      | "0<day>/01/2027"
  dotted       | "<day>.1.27"
  year_first   | "2027-01-0<day>"
  no_year      | "0<day>/01"
  weekday      | "<weekday>"
  figures      | "<day>/1"
  both         | "On <weekday> <day>-1"
}

type Part = day | time | words
type Order = List<Part> where it.size == 3

table Joint | text: Str {
  space     | " "
  comma     | ", "
  tab       | "\t"
  bar       | " | "
  tight_bar | "|"
  slash     | " / "
  bracket   | " ("
  word      | " on "
}

const orders: List<Order> = [
  [:day, :time, :words], [:day, :words, :time], [:time, :day, :words],
  [:time, :words, :day], [:words, :day, :time], [:words, :time, :day],
]

test "a timed line is queried exactly when it isn't on the day that's written on it" (
  spelling: Spelling,
  joints: (Joint, Joint),
) {
  (order, day) = (each(orders), each(4, 5))
  (time, minutes) = each(("18:00", 1080), ("24:00", 1440))

  // README.md only looks for these at the start of a line.
  if spelling is :weekday | :figures | :both and order[0] != :day { return }
  [first, second, third] = order.map(part => match part {
    :day =>
      spelling.text.replace("<day>", "{day}").replace("<weekday>", ["Mon", "Tuesday"][day - 4])
    :time => "{time}"
    :words => "Draft checked"
  }) else panic("it has three parts")

  call = adding("{first}{joints.0.text}{second}{joints.1.text}{third}")
  line = call.diary().lines[3]
  is_on_its_day = line.phrases.map(phrase => phrase.at) == [january(day, 0) + minutes]
  expect (outcome(call).size == 1) == is_on_its_day
}

test "so is one whose day comes with its words on the next line, or doesn't exist" {
  line = each("1800\nCompleted loading on 5 Jan", "1800 Completed loading on 31/02/2027")
  expect outcome(ending_with(line)) == ["−3,600.00", line.lines().last() else ""]
}

test "and one whose date is taken for a time, though that falls on the day" {
  line = "1800|05.01.2027|Completed loading"
  expect outcome(ending_with(line))[1..] == [line]
}

test "one time on the day is enough, and other figures aren't a day" {
  line = each(
    "2200-0100 Meal break (5 Jan)",
    "Tue 2200-0100 Meal break",
    "Monday 4 Jan 10.30 Draft checked",
    "0900 Draft 9.75/10.20 m",
    "1. 4 Jan Draft checked at 0900",
    "2-3 pm Meal break",
    "0900 Crew change on Tuesday",
  )
  expect outcome(adding(line)) == ["7,200.00"]
}
