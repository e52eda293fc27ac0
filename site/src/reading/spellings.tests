// The ways to write one stoppage, from the pasted text to the bill. `bill` is none if there's a
// query.
import ./lists { bill, phrases, stoppages }

test "a time can follow an event's words with nothing to say that it's a time" {
  line = each("Rain started 1400", "Rain 1400", "Rain: 14.00", "Rain started ...... 1400")
  expect stoppages(line) == ["rain Mon 4 Jan 14:00-?"] and bill(line) is none
  lines = each("Rain started 1400, stopped 1500", "Rain started 1400\nRain stopped 1500")
  expect bill(lines) == "3,000.00"
}

test "the number of a berth, or an amount, still isn't one" {
  expect phrases(
    each(
      "Shifting to berth 1203",
      "Shifting to berth No. 1203",
      "Commenced loading 1200 coils",
      "Cargo 1200",
      "Rainfall 12.50 mm",
      "Strike by 1200 dockers",
      "Crane 1203 broke down",
      "Crane repaired, job 1503",
      "Rain expected 1400",
    )
  ).is_empty()
  expect phrases("1400 Crane 2 fault 1203").size == 1
}

table Event | start: Str               | end: Str {
  rain      | "Rain started"           | "Rain stopped"
  shower    | "Heavy shower"           | "Shower ceased"
  crane     | "Crane No. 2 broke down" | "Crane No. 2 repaired"
  conveyor  | "Shore conveyor failed"  | "Conveyor back in service"
  strike    | "Dockers' strike began"  | "Strike ended"
  shifting  | "Commenced shifting"     | "All fast"
}

table Lead | before: Str | after: Str {
  space    | " "         | ""
  at       | " at "      | ""
  colon    | ": "        | ""
  dash     | " - "       | "."
  bar      | " | "       | " |"
  brackets | " ("        | ")"
  about    | " about "   | ""
}

// A minute of 4 Jan, after the loading has begun.
type Minutes = Int where 9 * 60 <= it < 24 * 60

fn figures(minutes: Int, point: Str = "") -> Text {
  "{(minutes / 60).zero_pad(2)}{point}{(minutes % 60).zero_pad(2)}"
}

test "an event reads the same with its times after its words as before them" (
  event: Event,
  lead: Lead,
  one: Minutes,
  other: Minutes,
) {
  point = each("", ".", ":")
  (from, to) = (figures(min(one, other), point), figures(max(one, other), point))
  start = "{event.start}{lead.before}{from}{lead.after}"
  end = "{event.end}{lead.before}{to}{lead.after}"
  expect stoppages(start) == stoppages("{from} {event.start}") and bill(start) is none
  expect stoppages("{start}{each("\n", "; ")}{end}")
    == stoppages("{from} {event.start}\n{to} {event.end}")
}
