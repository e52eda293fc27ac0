// Which stoppage an end belongs to, from the pasted text to the bill and its queries.
import ../testing/calls { approving, outcome }
import ../testing/usual_call { adding, stoppages }

test "a shower with no end doesn't take the end of the next night's" {
  night = "0200-0300 Rain\n0300 Rain stopped"
  expect outcome(adding("1000 Rain commenced", next_day: night)) == ["6,600.00", "Rain commenced"]
  expect outcome(adding("1000 Rain commenced\n1200 Rain stopped", next_day: night)) == ["5,400.00"]
}

test "nor a second end that the next shower is given" {
  call = adding("1000 Rain commenced\n2000 Rain commenced\n2100 Rain stopped\n2130 Weather cleared")
  expect outcome(approving(call)) == ["6,600.00", "Rain commenced"]
}

test "a crane's breakdown isn't ended by something else's repair or return" {
  news = each("Gangway repaired", "Master back on board")
  call = adding("1000 Crane 2 broke down\n1100 {news}")
  expect outcome(approving(call)) == ["7,200.00", "Crane 2 broke down"]
}

test "but it is by its own, or by one that names nothing" {
  news = each("Crane repaired", "Crane 2 back in service", "Repairs completed")
  expect outcome(adding("1000 Crane 2 broke down\n1100 {news}")) == ["6,600.00"]
}

table Thing | label: Str        | period: Str            | start: Str                      | end: Str                   | end_again: Str {
  rain      | "rain"            | "Rain"                 | "Rain commenced"                | "Rain stopped"             | "Weather cleared"
  strike    | "strike"          | "Strike"               | "Dockers' strike began"         | "Strike ended"             | "Strike over"
  shifting  | "shifting"        | "Shifting"             | "Commenced shifting"            | "Completed shifting"       | "All fast"
  crane     | "ship_breakdown"  | "Crane 2 breakdown"    | "Ship's crane No. 2 broke down" | "Crane No. 2 repaired"     | "Crane 2 back in service"
  winch     | "ship_breakdown"  | "Winch failure"        | "Winch failed, Master informed" | "Ship's winch fixed"       | "Winch repairs completed"
  pump      | "ship_breakdown"  | "Cargo pump fault"     | "Cargo pump - motor tripped"    | "Pump restored by fitters" | "Pump - repaired"
  conveyor  | "shore_breakdown" | "Conveyor tripped"     | "Shore conveyor failed"         | "Shore conveyor repaired"  | "Conveyor fault cleared"
  hopper    | "shore_breakdown" | "Shore hopper failure" | "Shore hopper out of order"     | "Shore hopper repaired"    | "Hopper back in use"
}

// None of these has broken down.
table Aside | text: Str {
  gangway   | "Gangway repaired"
  numbered  | "Ship's No. 2 lifeboat repaired"
  master    | "Master back on board"
  shore     | "Shore fender fixed"
  motor     | "Gangway motor repaired"
}

type Told = no_end | pair | period

// Only a stoppage that has an end can be given it again.
data Happening { thing: Thing, told: Told, is_ended_again: Bool, aside: Aside? }
type Happenings = List<Happening> where it.size <= 6

test "each stoppage has its own end or none, whatever else ends after it" (happenings: Happenings) {
  var lines = List<Text>(), truth = List<Text>()
  for index, happening in happenings {
    (thing, hour) = (happening.thing, 10 + index)
    lines.push(match happening.told {
      :no_end => "{hour}00 {thing.start}"
      :pair => "{hour}00 {thing.start}\n{hour}30 {thing.end}"
      :period => "{hour}00-{hour}30 {thing.period}"
    })

    has_end = happening.told != :no_end
    if has_end and happening.is_ended_again { lines.push("{hour}40 {thing.end_again}") }
    if happening.aside is some(aside) { lines.push("{hour}50 {aside.text}") }
    truth.push("{thing.label} Mon 4 Jan {hour}:00-{if has_end { "{hour}:30" } else { "?" }}")
  }

  expect stoppages(lines.join("\n")) == truth
}

test "work that resumes after a later shower doesn't end the first, though that had stopped it" {
  news = each("Rain stopped, loading resumed", "Loading resumed after rain", "Resumed loading")
  expect stoppages("1000 Rain commenced, loading stopped\n1400-1500 Rain\n1500 {news}")
    == ["rain Mon 4 Jan 10:00-?", "rain Mon 4 Jan 14:00-15:00"]
}

test "a shower that's given again as a period from the same time keeps its end" {
  expect outcome(adding("1000 Rain commenced\n1200 Rain stopped\n1000-1200 Rain")) == ["6,000.00"]
}

test "gear is the same, whatever else is said of it" {
  (fault, repair) = each(
    ("Cranes broke down", "Crane repaired and tested"),
    ("Winches failed", "Winch repaired"),
    ("Crane 2 stopped loading due to breakdown", "Crane 2 repaired"),
    ("Breakdown - crane 2", "Crane 2 hose replaced, fault rectified"),
    ("Hoist of crane 2 failed", "Crane repaired by fitters"),
    ("Crane 2 hydraulic failure", "Hydraulic fault rectified"),
    ("Crane 2 broke down", "No. 2 is back in operation"),
    ("Crane 2 broke down", "Repair work completed, loading hold 2 resumed"),
    ("Crane 2 broke down", "Loading resumed after repairs"),
    ("Shore breakdown", "Shore breakdown over"),
  )
  expect stoppages("1000 {fault}\n1100 {repair}").map(event => event.ends_with("11:00")) == [true]
}

test "but not because of a word that the two happen to share" {
  lines = each(
    "1000 Main engine failed\n1100 Main hatch repaired",
    "1000 Crane 2 broke down\n1100 Crane 2 still down, gangway repaired",
    "1000 Crane 2 broke down\n1100 Gangway No. 2 - repaired",
    "1000 Crane 2 broke down\n1100 Deck repaired",
    "1000 Breakdown\n1100 Gangway repaired",
    "4 Jan Crane broke down at 1000\n4 Jan Gangway repaired at 1100",
  )
  expect stoppages(lines) == ["ship_breakdown Mon 4 Jan 10:00-?"]
}

test "breakdowns that overlap each get their own repair" {
  expect stoppages(
    "1000 Crane broke down\n1030 Winch failed\n1100 Crane repaired\n1200 Repairs completed"
  ) == ["ship_breakdown Mon 4 Jan 10:00-11:00", "ship_breakdown Mon 4 Jan 10:30-12:00"]
}

test "a breakdown that's soon mentioned again is the same one, unless it's of other gear" {
  again = "1000 Crane broke down\n1030 Loading stopped due to <gear> breakdown\n1100 Crane repaired"
  crane = "ship_breakdown Mon 4 Jan 10:00-11:00"
  expect stoppages(again.replace("<gear>", each("", "crane"))) == [crane]
  expect stoppages(again.replace("<gear>", "winch")) == [crane, "ship_breakdown Mon 4 Jan 10:30-?"]
}

test "a period with no end is ended by its gear's repair, however it names that" {
  line = each("Crane under repair from 1000", "Crane breakdown 0900-0930, 1000")
  expect stoppages("{line}\n1100 Crane repaired").last() == "ship_breakdown Mon 4 Jan 10:00-11:00"
  expect stoppages("{line}\n1100 Gangway repaired").last() == "ship_breakdown Mon 4 Jan 10:00-?"
}

test "rain that has abated has ended" {
  lines = "1000 Rain commenced\n1100 Rain abated"
  expect stoppages(lines) == ["rain Mon 4 Jan 10:00-11:00"]
  expect outcome(adding(lines)) == ["6,600.00"]
}

test "rain that has only paused, or is yet to stop, hasn't" {
  line = each("1100 Rain paused", "1100 Rain yet to stop")
  lines = "1000 Rain commenced\n{line}"
  expect stoppages(lines) == ["rain Mon 4 Jan 10:00-?"]
  expect outcome(adding(lines)) == ["7,200.00", "Rain commenced", line]
}
