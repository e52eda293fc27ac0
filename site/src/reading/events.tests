import ../testing/calls { today }
import ../wording

fn suggested(lines: List<Text>) -> List<Text> {
  phrases = diary.read("4 Jan\n" + lines.join("\n"), today).phrases
  find(phrases).map(event => {
    end = if event.end is some(last) { wording.time_of_day(last.at) } else { "?" }
    "{event.label.name} {wording.time_of_day(event.start.at)}-{end}"
  })
}

test "a plain call is paired from notice to completion" {
  expect suggested([
    "0100 Anchored, NOR tendered",
    "0200 Anchor aweigh, shifting to berth",
    "0300 All fast",
    "0310 NOR accepted",
    "0400 Commenced discharging",
    "0900 Completed discharging",
    "1000 Cargo documents on board",
  ]) == ["laytime 01:00-09:00", "waiting 01:00-02:00", "shifting 02:00-03:00", "work 04:00-09:00"]
}

test "a tanker's laytime ends when the hoses are off" {
  expect suggested([
    "0100 Notice of readiness tendered",
    "0800 Completed loading",
    "0845 Hoses disconnected",
  ]) == ["laytime 01:00-08:45"]
}

test "laytime has no end while the work goes on" {
  expect suggested([
    "0100 NOR tendered",
    "0500 Completed loading hold 1",
    "0530 Commenced loading hold 2",
  ]) == ["laytime 01:00-?", "work 05:30-?"]
}

test "rain that stops the work is one event" {
  expect suggested([
    "1400 Rain commenced",
    "1405 Discharging stopped due to rain",
    "1500 Rain stopped",
  ]) == ["rain 14:00-15:00"]
  expect suggested(["1400 Discharging suspended - heavy rain", "1520 Resumed discharging"])
    == ["rain 14:00-15:20", "work 15:20-?"]
  expect suggested(["1400 Loading had to be stopped due to rain", "1520 Resumed loading"])[0]
    == "rain 14:00-15:20"
  expect suggested(["1400 Stopped for rain", "1500 Rain ceased"]) == ["rain 14:00-15:00"]
}

test "rain that never stops doesn't borrow the end of the next shower" {
  expect suggested(["0100 Rain started", "0900 Rain started", "0930 Rain stopped"])
    == ["rain 01:00-?", "rain 09:00-09:30"]
}

test "each crane's fault ends with its own repair" {
  expect suggested([
    "0100 Crane No. 2 broke down",
    "0200 Crane No. 3 hydraulic failure",
    "0230 Shore conveyor tripped",
    "0300 Crane No. 2 repaired",
    "0400 Shore conveyor back in service",
  ]) == ["ship_breakdown 01:00-03:00", "ship_breakdown 02:00-?", "shore_breakdown 02:30-04:00"]
}

test "ranges and prose are paired too" {
  expect suggested([
    "0100-0200 Rain",
    "Strike began at 0300 and ended at 0400",
    "0500-0600 Meal break",
  ]) == ["rain 01:00-02:00", "strike 03:00-04:00"]
}

test "talk about the weather isn't weather" {
  expect suggested([
    "0100 Master protests that rain started",
    "0130 Rain - forecast",
    "0200 No rain",
    "0300 Drains cleared",
  ]).is_empty()
}

test "a tanker agent's idioms are understood" {
  expect suggested([
    "0100 Dropped anchor",
    "0100 N.O.R. tendered",
    "0200 Anchor up",
    "0300 Rain start",
    "0330 Rain end",
    "0400 It began to rain",
    "0430 Rain over",
    "0500 Crane 1 out of order",
    "0530 Crane 1 back in operation",
    "0600 Rain stopped work",
    "0630 Rain ceased",
    "0700 Hoses disconnected",
    "0800 Cargo documents completed",
  ])
    == [
      "laytime 01:00-07:00", "waiting 01:00-02:00", "rain 03:00-03:30", "rain 04:00-04:30",
      "ship_breakdown 05:00-05:30", "rain 06:00-06:30",
    ]
}

test "a stoppage isn't missed because of the other words in its phrase" {
  words = each(
    "Continuous rain started",
    "Rain started as forecast",
    "Rain started, Master protests",
    "Stopped loading as rain started",
    "Loading being suspended for rain",
  )
  expect suggested(["1400 {words}"]) == ["rain 14:00-?"]
  words_of_fault =
    each("Backhoe broke down", "Loading stopped, crane failed; letter of protest issued")
  expect suggested(["1400 {words_of_fault}"]) == ["ship_breakdown 14:00-?"]
}

test "a repair that hasn't been finished doesn't end a breakdown" {
  news = each("not repaired", "not yet repaired", "being repaired", "to be repaired tomorrow")
  expect suggested(["1400 Crane 2 broke down", "1500 Crane 2 {news}"]) == ["ship_breakdown 14:00-?"]
}

test "nor does work that's still to be completed end laytime" {
  news = each(
    "Loading not completed",
    "Loading stopped, expected to complete tomorrow",
    "Resumed loading, to complete tomorrow",
    "Hoses to be disconnected",
    "Completion of loading (expected)",
  )
  expect suggested(["0100 NOR tendered", "0500 {news}"])[0] == "laytime 01:00-?"
}

test "a period that says there was no work isn't cargo work, however its times are written" {
  words = each(
    "Sunday, no work",
    "No discharging",
    "Loading suspended",
    "Loading - suspended",
    "Loading (stopped)",
    "No cargo operations",
    "Stevedores not working",
    "Stevedores didn't work",
    "Non-working day",
    "Loading: nil",
    "At loading berth, no work",
    "No work due to lack of cargo",
    "Loading not resumed",
  )
  line = each(
    "0000-2400 {words}",
    "{words} 0800-1000, 1400-1500",
    "{words} from 1400",
    "{words} 0800-1000, 1400",
  )
  expect suggested([line]).is_empty()
}

test "a denial of something else leaves the work suggested" {
  words = each(
    "Loading No. 2 hold",
    "No 2 hold loading",
    "Loading, no delays",
    "Loading non-stop",
    "Non-stop loading",
    "Loading without any interruption",
    "Loading not interrupted",
    "Loading with no shore crane",
    "Loading, stopped for lunch",
    "Loading completed",
    "Loading 500 M/T",
    "No rain, loading",
    "Loading until stopped by Master",
  )
  expect suggested(["0800-1400 {words}"]) == ["work 08:00-14:00"]
}

test "a period with no work is still the stoppage that it names" {
  expect suggested(["0800-0900 No work due to rain", "1000-1100 Holiday, no work"])
    == ["rain 08:00-09:00", "holiday 10:00-11:00"]
}

test "a restart starts new work, and ends the work from before it" {
  verb = each("Commenced", "Started", "Began", "Resumed", "Recommenced", "Restarted")
  first = each("0100 Commenced loading", "Loading from 0100")
  expect suggested([first, "0500 {verb} loading", "0900 Stopped loading"])
    == ["work 01:00-05:00", "work 05:00-09:00"]
}

test "a phrase may complete one hold and start the next, in either order" {
  words = each(
    "Completed loading hold 1, commenced loading hold 2",
    "Commenced loading hold 2, completed loading hold 1",
  )
  expect suggested(["0100 Commenced loading", "0500 {words}", "0900 Stopped loading"])
    == ["work 01:00-05:00", "work 05:00-09:00"]
}

test "other mentions of work leave it running" {
  line = each("0500 Loading not resumed", "0500 Ready to start loading", "Loading from 0500")
  expect suggested(["0100 Commenced loading", line, "0900 Stopped loading"]) == ["work 01:00-09:00"]
}

test "a period keeps its own end, and ends no other work" {
  expect suggested(["0100-0600 Loading", "0500 Resumed loading", "0700-0800 Resumed loading"])
    == ["work 01:00-06:00", "work 05:00-?", "work 07:00-08:00"]
}

test "restarts at the same time don't end each other, and neither is left without an end" {
  last = each("Stopped loading", "Resumed loading")
  expect suggested([
    "0100 Completed loading hold 1, commenced loading hold 2",
    "0100 Commenced loading hold 3",
    "0500 {last}",
  ]).filter(event => event != "work 05:00-?") == ["work 01:00-05:00", "work 01:00-05:00"]
}

test "a restart ends the rain that had stopped the work, and leaves laytime running" {
  verb = each("resumed", "restarted", "re-started")
  words = each("Loading {verb}", "Loading {verb} after rain", "Rain stopped loading {verb}")
  expect suggested([
    "0100 NOR tendered",
    "0200 Completed loading hold 1, loading stopped due to rain",
    "0300 {words}",
  ]) == ["laytime 01:00-?", "rain 02:00-03:00", "work 03:00-?"]
}
