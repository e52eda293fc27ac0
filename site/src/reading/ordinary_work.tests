// Periods that mention a stoppage without being one, from the pasted text to the bill.
import ../testing/calls { outcome }
import ../testing/usual_call { adding, phrases }
import ./events

fn labels(line: Str) -> Text {
  events.find(phrases(line)).map(event => event.label.name).join(" ")
}

// What a line is suggested as, then the bill, and then any queries.
fn billed(line: Str) -> Text { "{labels(line)}: {outcome(adding(line)).join(", ")}" }

test billed {
  "0800-2000 Day shift loading"         => "work: 7,200.00"
  "0800-1700 Loading, weather fine"     => "work: 7,200.00"
  "0800-1600 Loading, no breakdowns"    => "work: 7,200.00"
  "1400-1800 Rain forecast"             => ": 7,200.00"
  "1000-1200 Shifting to berth 2"       => "shifting: 6,000.00"
  "1000-1200 No loading due to rain"    => "rain: 6,000.00"
  "1000-1200 Day shift stopped by rain" => "rain: 6,000.00"
  "1000-1200 Rain, more forecast"       => "rain: 6,000.00"
  "1000-1200 Rain recorded by terminal" => "rain: 6,000.00"
  "1000-1200 Warping along the berth"   => "shifting: 6,000.00"
  "1000-1200 Rain, expected to clear"   => "rain: 6,000.00"
  "1000-1200 Night shift strike"        => "strike: 6,600.00"
  "1000-1200 Loading, no rain"          => "work: 7,200.00"
  "1000-1200 Loading paused"            => ": 7,200.00"
  "1000-1200 Loading didn't start"      => ": 7,200.00"
  "1000-1200 Typhoon"                   => ": 7,200.00, 1000-1200 Typhoon"
}

table Happened | text: Str                | label: Str {
  loading      | "Loading"                | "work"
  discharging  | "Discharging hold 2"     | "work"
  no_work      | "No loading"             | ""
  meal         | "Meal break"             | ""
  rain         | "Heavy rain"             | "rain"
  weather      | "Stopped by bad weather" | "rain"
  crane        | "Crane 2 breakdown"      | "ship_breakdown"
  conveyor     | "Conveyor tripped"       | "shore_breakdown"
  strike       | "Strike"                 | "strike"
  shifting     | "Shifting to berth 2"    | "shifting"
  holiday      | "Holiday"                | "holiday"
  waiting      | "Awaiting cargo"         | "waiting"
}

// Each has a stoppage's word in it, and says that none happened.
const asides: List<Text> = [
  "day shift", "night shift", "night-shift gang", "day and night shifts",
  "no breakdowns", "no faults", "no showers", "no strike", "no shifting", "no holiday",
  "weather fine", "fair weather", "weather: good", "weather was fine", "fine and dry weather",
  "weather - fair", "good weather conditions",
  "rain forecast", "forecast: rain", "strike expected", "rain and thunder forecast for tonight",
  "weather forecast - heavy showers", "shifting expected later",
]

type Aside = Int where 0 <= it < asides.size
type Asides = List<Aside> where it.size <= 2

test "a period is suggested as what happened, whatever else it says didn't" (
  happened: Happened,
  before: Asides,
  after: Asides,
) {
  clauses =
    before.map(aside => asides[aside]) + ["{happened.text}"] + after.map(aside => asides[aside])
  words = clauses.join(each(", ", "; "))
  expect labels(each("1000-1200 {words}", "{words} 1000-1200")) == happened.label
}

test "nor does any of those make a stoppage of a period that has no end" (aside: Aside) {
  line = each(
    "Loading from 1000, <aside>",
    "1000 onwards loading, <aside>",
    "Loading, <aside> from 1000",
  )
  expect labels(line.replace("<aside>", asides[aside])) is "work" | ""
}

test labels {
  "1000-1200 No breakdowns during loading"                 => "work"
  "1000-1200 Loading with rain forecast"                   => "work"
  "1000-1200 Loading expected"                             => "work"
  "1000-1200 No holiday working"                           => ""
  "1000-1200 Night shift, no work"                         => ""
  "1000-1200 Rain (forecast)"                              => ""
  "1000-1200 Forecast for rain"                            => ""
  "1000-1200 Rain as forecast"                             => "rain"
  "1000-1200 Rain heavier than expected"                   => "rain"
  "1000-1200 Rain with more forecast"                      => "rain"
  "1000-1200 Rain expected to last all day"                => "rain"
  "1000-1200 Rain - forecast to continue"                  => "rain"
  "1000-1200 Weather not good"                             => "rain"
  "1000-1200 Loading fine coal stopped by weather"         => "rain"
  "1000-1200 Bad weather, cargo in good order"             => "rain"
  "1000-1200 Fine rain"                                    => "rain"
  "1000-1200 No. 2 crane breakdown"                        => "ship_breakdown"
  "1000-1200 Rain forecast - crane breakdown"              => "ship_breakdown"
  "1000-1200 Night shifting"                               => "shifting"
  "1000-1200 Shift to berth 2 for expected vessel"         => "shifting"
  "1000 Day shift commenced loading\n1200 Day shift ended" => "work"
}

test "a shift's times are still phrases, and its end isn't a stoppage's" {
  expect phrases("Night shift started 2000").size == 1
  lines = each(
    "1000 Commenced shifting\nNight shift started 2000, ended 2100",
    "1000 Commenced shifting\n1800 Day shift ended",
    "Rain started 1000, day shift ended 1800",
  )
  expect events.find(phrases(lines)).map(event => event.end) == [none]
}
