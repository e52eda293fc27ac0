// The ways to write one stoppage, from the pasted text to the bill. `bill` is none if there's a
// query.
import ./lists { bill, phrases, stoppages }

test "a time can follow an event's words with nothing to say that it's a time" {
  line = each("Rain started 1400", "Rain 1400", "Rain: 14.00", "Rain started ...... 1400")
  expect stoppages(line) == ["rain Mon 4 Jan 14:00-?"] and bill(line) is none
  lines = each("Rain started 1400, stopped 1500", "Rain started 1400\nRain stopped 1500")
  expect bill(lines) == "3,000.00"
}

test "the number of a berth, or an amount, still isn't one" {
  expect phrases(
    each(
      "Shifting to berth 1203",
      "Shifting to berth No. 1203",
      "Commenced loading 1200 coils",
      "Cargo 1200",
      "Rainfall 12.50 mm",
      "Strike by 1200 dockers",
      "Crane 1203 broke down",
      "Crane repaired, job 1503",
      "Rain expected 1400",
    )
  ).is_empty()
  expect phrases("1400 Crane 2 fault 1203").size == 1
}
