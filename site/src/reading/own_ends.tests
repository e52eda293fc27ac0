// Which stoppage an end belongs to, from the pasted text to the bill and its queries.
import ../rules/line_queries { outcome }
import ../rules/usual_call { adding, approving }
import ./lists { stoppages }

test "a shower with no end doesn't take the end of the next night's" {
  night = "0200-0300 Rain\n0300 Rain stopped"
  expect outcome(adding("1000 Rain commenced", next_day: night)) == ["6,600.00", "Rain commenced"]
  expect outcome(adding("1000 Rain commenced\n1200 Rain stopped", next_day: night)) == ["5,400.00"]
}

test "nor a second end that the next shower is given" {
  call = adding("1000 Rain commenced\n2000 Rain commenced\n2100 Rain stopped\n2130 Weather cleared")
  expect outcome(approving(call)) == ["6,600.00", "Rain commenced"]
}

test "a crane's breakdown isn't ended by something else's repair or return" {
  news = each("Gangway repaired", "Master back on board")
  call = adding("1000 Crane 2 broke down\n1100 {news}")
  expect outcome(approving(call)) == ["7,200.00", "Crane 2 broke down"]
}

test "but it is by its own, or by one that names nothing" {
  news = each("Crane repaired", "Crane 2 back in service", "Repairs completed")
  expect outcome(adding("1000 Crane 2 broke down\n1100 {news}")) == ["6,600.00"]
}

table Thing | label: Str        | period: Str            | start: Str                           | end: Str                   | end_again: Str {
  rain      | "rain"            | "Rain"                 | "Rain commenced"                     | "Rain stopped"             | "Weather cleared"
  strike    | "strike"          | "Strike"               | "Dockers' strike began"              | "Strike ended"             | "Strike over"
  shifting  | "shifting"        | "Shifting"             | "Commenced shifting"                 | "Completed shifting"       | "All fast"
  crane     | "ship_breakdown"  | "Crane 2 breakdown"    | "Ship's crane No. 2 broke down"      | "Crane No. 2 repaired"     | "Crane 2 back in service"
  winch     | "ship_breakdown"  | "Winch failure"        | "Winch failed, Master informed"      | "Ship's winch fixed"       | "Winch repairs completed"
  pump      | "ship_breakdown"  | "Cargo pump fault"     | "Cargo pump stopped - motor tripped" | "Pump restored by fitters" | "Pump - repaired"
  conveyor  | "shore_breakdown" | "Conveyor tripped"     | "Shore conveyor failed"              | "Shore conveyor repaired"  | "Conveyor fault cleared"
  hopper    | "shore_breakdown" | "Shore hopper failure" | "Shore hopper out of order"          | "Shore hopper repaired"    | "Hopper back in use"
}

// None of these has broken down.
table Aside | text: Str {
  gangway   | "Gangway repaired"
  numbered  | "Ship's No. 2 lifeboat repaired"
  master    | "Master back on board"
  shore     | "Shore fender fixed"
  motor     | "Gangway motor repaired"
}

type Told = no_end | pair | period

// Only a stoppage that has an end can be given it again.
data Happening { thing: Thing, told: Told, is_ended_again: Bool, aside: Aside? }
type Happenings = List<Happening> where it.size <= 6

test "each stoppage has its own end or none, whatever else ends after it" (happenings: Happenings) {
  var lines = List<Text>(), truth = List<Text>()
  for index, happening in happenings {
    (thing, hour) = (happening.thing, 10 + index)
    lines.push(match happening.told {
      :no_end => "{hour}00 {thing.start}"
      :pair => "{hour}00 {thing.start}\n{hour}30 {thing.end}"
      :period => "{hour}00-{hour}30 {thing.period}"
    })

    has_end = happening.told != :no_end
    if has_end and happening.is_ended_again { lines.push("{hour}40 {thing.end_again}") }
    if happening.aside is some(aside) { lines.push("{hour}50 {aside.text}") }
    truth.push("{thing.label} Mon 4 Jan {hour}:00-{if has_end { "{hour}:30" } else { "?" }}")
  }

  expect stoppages(lines.join("\n")) == truth
}
