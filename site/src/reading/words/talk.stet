// Tells talk about an event from the event. There are two rules, which give different answers:
// - A single time, a restart, gear and a line to query go by `before_hearsay`. That knows every
//   kind of talk, and drops all the clauses from there on.
// - A period goes by `without_forecasts`. That knows only forecasts, and drops only the stoppages
//   in their own clauses. So "1000-1200 Rain recorded by terminal" is rain.
import ./clauses { names_stoppage }
import ./vocabulary {
  forecast_separators, foretelling, has_any, hearsay, is_one_of, outcomes, separators,
}

// Talk about an event isn't one. But in "Rain started, Master protests", it did start. A lone
// "(expected)" is about all that comes before it.
pub fn before_hearsay(words: [Text]) -> [Text] {
  talk = words.find_where(word => is_one_of(word, hearsay)) else return words
  is_lone =
    talk > 0 and words[talk - 1] != "as" and words[talk + 1..].all(word => word is ")" | ".")
  if is_lone and is_one_of(words[talk], foretelling) { return [] }
  words[..words[..talk].find_last_where(word => is_one_of(word, separators)) else 0]
}

// A forecast is only about its own clause, so in "Rain, more forecast" it did rain.
pub fn without_forecasts(words: [Text]) -> List<Text> {
  var kept = List<Text>(), first = 0
  for end in 1..=words.size {
    clause = words[first..end]
    if end < words.size and forecast_runs_on(clause, words[end..]) { continue }
    is_talk = is_forecast(clause)
    kept.extend(clause.filter(word => not (is_talk and names_stoppage(word))))
    first = end
  }

  kept
}

// It runs on in "Rain and thunder forecast", "Rain (forecast)" and "Weather forecast - rain".
fn forecast_runs_on(clause: [Text], rest: [Text]) -> Bool {
  if rest[0] == "and" or not is_one_of(rest[0], forecast_separators) { return true }

  is_tag = has_any(rest[1..].first_items(1), foretelling)
    and rest.get(2) is none | some(")" | "," | ";" | ".")
  is_title = has_any(clause.last_items(1), foretelling)
    and clause.all(word => word == "weather" or not names_stoppage(word))
  rest[0] is "-" | "–" | "(" | "for" and (is_tag or is_title)
}

// Rain that's "as forecast", or "expected to last" or to stop, has come.
fn is_forecast(clause: [Text]) -> Bool {
  talk = clause.find_where(word => is_one_of(word, foretelling)) else return false
  clause.get(talk - 1) is not some("as" | "than") and not has_any(clause[talk..], outcomes)
}
