// Periods with no end, from the pasted text to the query. `bill` is none if there's a query.
import ../testing/usual_call { bill, phrases, stoppages, words }
import ../wording

test "rain with no end is queried, however that's written" {
  line = each(
    "Rain from 1400",
    "Rain 1400-",
    "Rain 1400 onwards",
    "Rain from 1400 onwards",
    "Rain since 1400 hrs",
    "Rain: 14.00 –",
    "Rain 1400 to",
    "Rain 1400-??",
    "1400 onwards Rain",
    "1400-\nRain",
  )
  expect stoppages(line) == ["rain Mon 4 Jan 14:00-?"] and bill(line) is none
  expect words(line) == ["Rain"]
}

test "so is rain whose end is in words, or can't be read" {
  line = each(
    "Heavy rain over the berth from 1400",
    "Rain from 1400 until completion",
    "Rain from 1400 and continuing",
    "Rain 1400 till further notice",
    "Rain 1400 to end of shift",
    "Rain 1400-TBA",
    "Rain 1400-153",
    "Rain: 1400-2500",
    "Rain 1400- (hatches closed)",
    "Discharging stopped from 1400 due to rain",
  )
  expect stoppages(line) == ["rain Mon 4 Jan 14:00-?"] and bill(line) is none
}

test "a period with no end takes its words from its list, and is queried" {
  line = each(
    "Rain from 1000 to 1130 and from 1400",
    "Rain 1000-1130, 1400-",
    "Rain 1000-1130 1400-",
    "Rain 1000-1130 / 1400 -",
    "Rain 1000-1130 & 1400 onwards",
    "Rain 10.00-11.30,14.00-",
    "Rain 1000-1130, 1400-, hatches closed",
    "1000-1130, 1400- Rain",
    "1000-1130 & 1400 - Rain",
    "1000-1130, 4 Jan 1400 - Rain",
    "10.00-11.30 Rain,14.00- Rain",
    "1000-1130 Rain, from 1400",
    "1000-1130, 1400-\nRain",
  )
  expect stoppages(line) == ["rain Mon 4 Jan 10:00-11:30", "rain Mon 4 Jan 14:00-?"]
  expect words(line) == ["Rain", "Rain", "Rain"] and bill(line) is none
}

test "a period with no end doesn't take the end of the next in its list" {
  line = each(
    "Rain 1000-, 1400-1500",
    "1000-, 1400-1500 Rain",
    "Rain from 1000 and 1400-1500",
    "Rain from 1000 / 1400-1500",
    "Rain from 10.00,14.00-15.00",
  )
  expect stoppages(line) == ["rain Mon 4 Jan 10:00-?", "rain Mon 4 Jan 14:00-15:00"]
}

test "nor does it take the next one's date" {
  expect stoppages("Rain since 2200, 5 Jan 0100-0200")
    == ["rain Mon 4 Jan 22:00-?", "rain Tue 5 Jan 01:00-02:00"]
}

test "a dated time after a comma isn't the length of the period before it" {
  expect stoppages("2200-2300, 5 Jan 0100 - Rain")
    == ["rain Mon 4 Jan 22:00-23:00", "rain Tue 5 Jan 01:00-?"]
}

test "nor another period's words" {
  expect stoppages(
    each("1000 – Rain & from 1400 to 1500 strike", "1000 – Very heavy rain / 1400-1500 strike")
  ) == ["rain Mon 4 Jan 10:00-?", "strike Mon 4 Jan 14:00-15:00"]
  expect stoppages(each("1000-1130 Rain from 1400- strike", "Rain 1000-1130 strike from 1400-"))
    == ["rain Mon 4 Jan 10:00-11:30", "strike Mon 4 Jan 14:00-?"]
}

test "a later line can give the end" {
  line = each("Rain from 1400", "Rain 1400-", "Rain 1400 onwards")
  expect bill("{line}\n1500 Rain stopped") == "6,600.00"
  expect bill("Rain 1000-1130, 1400-\n1500 Rain stopped") == "5,700.00"
  expect bill("1400 Rain started\nRain stopped from 1500") == "6,600.00"
}

test "talk of rain from some time isn't rain" {
  expect bill(each("Rain expected from 1400", "No rain from 1400 onwards")) == "7,200.00"
}

test "a dash that only leads to words or a number starts no period" {
  line = each(
    "Berth 1203-A",
    "Berth 1203\t-",
    "C/P 2026-114",
    "Loading 1200 to hold 2",
    "Draft 11.20 - even keel",
  )
  expect phrases(line).is_empty()
  expect phrases("1400 - Rain started").map(phrase => phrase.edge.name) == ["alone"]
  expect words(each("Rain\t1400\t1500\t01:00\t-", "1400 1500 01:00 - Rain")) == ["Rain", "Rain"]
}

test "a time that's tacked on to a list, with no event of its own, is queried as one more period" {
  line = each(
    "Rain 1000-1130, 1400",
    "Rain 1000-1130, 1400-153",
    "Rain 1000-1130 and 1400 - ongoing",
    "Rain 1000-1130; 1400 till further notice",
    "Rain from 1000 to 1130 and from 1400 until completion",
  )
  expect stoppages(line) == ["rain Mon 4 Jan 10:00-11:30", "rain Mon 4 Jan 14:00-?"]
  expect bill(line) is none
}

test "one that has words of its own isn't" {
  line = each(
    "1400 Hatches opened",
    "1400 - Pilot on board",
    "meal break from 1400",
    "1400 1200 MT loaded",
  )
  expect bill("Rain 1000-1130, {line}") == "6,300.00"
}

test "an entry after a period keeps its day, though a dash leads to its words" {
  last = phrases("Rain 1800-0600; 0700- Pilot on board")[2]
  expect wording.moment(last.at) == "Tue 5 Jan 07:00" and last.edge == :alone
}
