// The ways to write one stoppage, from the pasted text to the bill. `bill` is none if there's a
// query.
import time { Date }
import ../testing/usual_call { bill, phrases, stoppages }
import ./diary

test "a time can follow an event's words with nothing to say that it's a time" {
  line = each("Rain started 1400", "Rain 1400", "Rain: 14.00", "Rain started ...... 1400")
  expect stoppages(line) == ["rain Mon 4 Jan 14:00-?"] and bill(line) is none
  lines = each("Rain started 1400, stopped 1500", "Rain started 1400\nRain stopped 1500")
  expect bill(lines) == "6,600.00"
}

test "the number of a berth, or an amount, still isn't one" {
  expect phrases(
    each(
      "Shifting to berth 1203",
      "Shifting to berth No. 1203",
      "Commenced loading 1200 coils",
      "Cargo 1200",
      "Rainfall 12.50 mm",
      "Strike by 1200 dockers",
      "Crane 1203 broke down",
      "Crane repaired, job 1503",
      "Rain expected 1400",
      "Total rain: 2.30",
    )
  ).is_empty()
  expect phrases("1400 Crane 2 fault 1203").size == 1
}

table Event | start: Str               | end: Str {
  rain      | "Rain started"           | "Rain stopped"
  shower    | "Heavy shower"           | "Shower ceased"
  crane     | "Crane No. 2 broke down" | "Crane No. 2 repaired"
  conveyor  | "Shore conveyor failed"  | "Conveyor back in service"
  strike    | "Dockers' strike began"  | "Strike ended"
  shifting  | "Commenced shifting"     | "All fast"
}

table Lead | before: Str | after: Str {
  space    | " "         | ""
  at       | " at "      | ""
  colon    | ": "        | ""
  dash     | " - "       | "."
  bar      | " | "       | " |"
  brackets | " ("        | ")"
  about    | " about "   | ""
}

// A minute of 4 Jan, after the loading has begun.
type Minutes = Int where 9 * 60 <= it < 24 * 60

fn figures(minutes: Int, point: Str = "") -> Text {
  "{(minutes / 60).zero_pad(2)}{point}{(minutes % 60).zero_pad(2)}"
}

test "an event reads the same with its times after its words as before them" (
  event: Event,
  lead: Lead,
  one: Minutes,
  other: Minutes,
) {
  point = each("", ".", ":")
  (from, to) = (figures(min(one, other), point), figures(max(one, other), point))
  start = "{event.start}{lead.before}{from}{lead.after}"
  end = "{event.end}{lead.before}{to}{lead.after}"
  expect stoppages(start) == stoppages("{from} {event.start}") and bill(start) is none
  expect stoppages("{start}{each("\n", "; ")}{end}")
    == stoppages("{from} {event.start}\n{to} {event.end}")
}

table Remark | text: Str {
  none_made  | ""
  protest    | ", Master protests"
  letter     | "; letter of protest issued"
  forecast   | " as forecast"
  recorded   | " (recorded in the deck log)"
  expected   | " - expected to last an hour"
  claimed    | ". Charterers claim that it stopped earlier"
}

test "a remark after a start or an end changes no event" (
  event: Event,
  one: Remark,
  other: Remark,
) {
  expect stoppages("1400 {event.start}{one.text}\n1500 {event.end}{other.text}")
    == stoppages("1400 {event.start}\n1500 {event.end}")
  expect bill("1400 {event.start}{one.text}") is none
}

test "an end that's denied, or still to come, is no end" (event: Event) {
  denial = each("not", "not yet", "has not been", "being", "to be", "yet to be")
  verb = each("stopped", "ended", "cleared", "repaired", "restored")
  expect bill("1400 {event.start}\n1500 {event.name} {denial} {verb}") is none
}

const in_prose = "Pilot left at 0830 on 4 Jan\n"

test "where dates come after times, one at the end of a line is the date of all its times" {
  line = each(
    "Rain from 0900 to 1000 on 5 Jan",
    "0900-1000 05/01/2027 Rain",
    "Rain started at 0900 and stopped at 1000 on 5 Jan",
  )
  expect stoppages(in_prose + line) == ["rain Tue 5 Jan 09:00-10:00"]
}

test "but not of one before midnight, or one with a date of its own" {
  expect stoppages(in_prose + "Rain 2200-0100 on 5 Jan") == ["rain Mon 4 Jan 22:00-Tue 5 Jan 01:00"]
  line = each("Strike 0900 to 5 Jan 1000", "Strike from 0900 on 4 Jan to 1000 on 5 Jan")
  expect stoppages(in_prose + line) == ["strike Mon 4 Jan 09:00-Tue 5 Jan 10:00"]
  expect phrases(in_prose + line).all(phrase => phrase.day_flag is none)
}

test "under a heading such a period could start on either day, so it's flagged" {
  line = "Strike from 0900 until 1000 on 5 Jan"
  expect stoppages(line) == ["strike Mon 4 Jan 09:00-Tue 5 Jan 10:00"]
  expect phrases(line)[0].shown_flag() is not none
}

type Day = Int where 4 <= it <= 9
type Periods = List<(Day, Minutes, Minutes)> where 1 <= it.size <= 4

fn times(text: Str) -> List<Int> {
  diary.read(text, Date { year: 2027, month: 1, day: 8 }).phrases.map(phrase => phrase.at)
}

test "a diary has the same times with its dates after them as before them" (periods: Periods) {
  var before = "", after = ""
  link = each("-", " to ", " and stopped at ")
  for (day, one, other) in periods {
    rain = "{figures(min(one, other), ":")}{link}{figures(max(one, other) + 1, ":")}"
    before.add("{day} Jan 2027 Rain {rain}\n")
    after.add("Rain {rain} on {day} Jan 2027\n")
  }

  expect times(after) == times(before) and times(after).size == 2 * periods.size
}

test "an afternoon's rain is in the afternoon, wherever the pm is and however it's written" {
  line = each(
    "Rain 2:00-3:00 pm",
    "Rain 2:00 pm-3:00",
    "Rain 2:00 p.m. - 3:00 p.m.",
    "Rain 0200 PM to 0300 PM",
    "2 p.m. Rain started\n3 p.m. Rain stopped",
    "Rain started at 2:00 p.m. Rain stopped at 3:00 p.m.",
  )
  expect stoppages(line) == ["rain Mon 4 Jan 14:00-15:00"]
}

test "a period with two dates may be any length, so its pm isn't shared" {
  expect stoppages("Strike 4 Jan 9:00 to 5 Jan 10:00 pm")
    == ["strike Mon 4 Jan 09:00-Tue 5 Jan 22:00"]
}

table Halves | morning: Str | afternoon: Str {
  plain      | " am"        | " pm"
  tight      | "AM"         | "PM"
  dotted     | " a.m."      | " p.m."
  half_dot   | " A.M"       | " P.M"
}

fn Halves.write(self, minutes: Int, is_said: Bool) -> Text {
  hour = minutes / 60 % 24
  half = if not is_said { "" } else if hour < 12 { @morning } else { @afternoon }
  "{(hour + 11) % 12 + 1}:{(minutes % 60).zero_pad(2)}{half}"
}

type Length = Int where 1 <= it < 12 * 60

test "a period of under twelve hours reads the same by either clock, if one end says am or pm" (
  from: Minutes,
  length: Length,
  halves: Halves,
) {
  (says_start, says_end) = each((true, true), (true, false), (false, true))
  link = each("-", " to ")
  period = "{halves.write(from, says_start)}{link}{halves.write(from + length, says_end)}"
  expect stoppages(each("Rain {period}", "{period} Rain"))
    == stoppages("Rain {figures(from)}-{figures((from + length) % 1440)}")
}

test "half past eight in the evening isn't the year 2030" {
  lines = each(
    "Rain started 4 Jan 2030\nRain stopped 4 Jan 2130",
    "4 Jan 2030 - Rain started\n4 Jan 2130 - Rain stopped",
    "4 Jan\t2030\t2130\tRain",
  )
  expect stoppages(lines) == ["rain Mon 4 Jan 20:30-21:30"]
}

test "but a date that's far from the diary's own still has its year" {
  expect phrases(each("Certificate valid until 3 May 2030", "Built 12 Oct 2005")).is_empty()
}

table Layout  | before: Str             | after: Str {
  date_first  | "4 Jan "                | " Rain started"
  dashed      | "4 January "            | " - Rain started"
  with_commas | "Jan 4, "               | ", Rain started"
  words_first | "Rain started 4 Jan "   | ""
  in_columns  | "Rain started\t4 Jan\t" | "\t"
}

test "every minute of the evening can be written after a date that has no year" {
  (layout, minutes) = (each(Layout.all), each(19 * 60..22 * 60))

  // The figures of this year, the last and the next are only a time if they say so.
  suffix = if figures(minutes) is "2026" | "2027" | "2028" { " hrs" } else { each("", " hrs") }
  line = "{layout.before}{figures(minutes)}{suffix}{layout.after}"
  expect stoppages(line) == ["rain Mon 4 Jan {figures(minutes, ":")}-?"]
}

test "a period that's pasted from a word processor can have its non-breaking hyphen" {
  expect bill("Rain 1400\u{2011}1500") == "6,600.00"
}

test "whatever looks like a hyphen reads as one, in periods and in dates" {
  dash = each("\u{ad}", "\u{2010}", "\u{2011}", "\u{2012}", "\u{2015}", "\u{2212}", "\u{ff0d}")
  line = each("Rain 1400-1500", "1400 - 1500 Rain", "Rain 1400-", "05-Jan-27 0100-0200 Rain")
  expect stoppages(line.replace("-", dash)) == stoppages(line) and stoppages(line).size == 1
}
