// Guesses what a phrase says: which kinds of event it starts, and which it ends.
import ../rules/terms { Label }
import ./tokens { Line }

// A phrase that only `mentions` an event starts one unless that's already under way.
pub type Act = opens | mentions | closes

pub data Cue { label: Label, act: Act }

const separators: List<Text> = [
  ",", ";", ".", "-", "–", "(", "and", "due", "owing", "because", "after",
]

const hearsay: List<Text> = [
  "protest", "say", "claim", "letter", "remark", "forecast", "expect", "continu", "record",
]

const closers: List<Text> = [
  "stop", "ceas", "ended", "complet", "finish", "clear", "abat", "suspend", "interrupt", "halt",
  "repaired", "restor", "fixed", "rectif", "back", "aweigh",
]

const openers: List<Text> = ["commenc", "start", "began", "begin", "resum", "recommenc", "tender"]
const faults: List<Text> = ["breakdown", "broke", "fail", "fault", "tripped", "malfunction"]
const repairs: List<Text> = ["repair", "restor", "fixed", "rectif", "service"]

const shore_gear: List<Text> = [
  "shore", "terminal", "conveyor", "hopper", "quay", "gantry", "unloader",
]

const weather: List<Text> = [
  "rain", "shower", "squall", "thunder", "lightning", "weather", "drizzl",
]

pub fn find(phrase: Str) -> List<Cue> {
  words = words_of(phrase)
  if has_any(words, hearsay) { return [] }
  var cues = List<Cue>()
  if has_pair(words, "all", "fast") or words.has("berthed") {
    cues = [Cue { label: :waiting, act: :closes }, Cue { label: :shifting, act: :closes }]
  }

  for part in words.split_where(word => separators.has(word)) {
    label = topic_of(part, words) else continue
    cues.push(Cue { label, act: act_of(label, part, words) else continue })
  }

  cues
}

// The kind of event that a phrase is about, whatever it says of it.
pub fn topic(phrase: Str) -> Label? {
  words = words_of(phrase)
  topic_of(words, words)
}

// Whether a phrase names no event but says that something ended, as in "and stopped at 15:30".
pub fn is_bare_ending(phrase: Str) -> Bool {
  topic(phrase) is none and has_any(words_of(phrase), closers)
}

// The number of the crane or hold that a phrase is about.
pub fn number_in(phrase: Str) -> Int? { words_of(phrase).filter_map(word => word.to_int()).first() }

fn topic_of(part: [Text], phrase: [Text]) -> Label? {
  if part.has("nor") or has_any(part, ["readiness"]) or has_any(part, ["hose"]) { return :laytime }
  if has_any(part, ["holiday"]) { return :holiday }
  if has_any(part, ["strike"]) { return :strike }
  if has_any(part, weather) and not has_pair(part, "no", "rain") { return :rain }
  if has_any(part, faults) or has_any(part, repairs) {
    return if has_any(phrase, shore_gear) { :shore_breakdown } else { :ship_breakdown }
  }

  if has_any(part, ["shift", "warp"]) and not has_any(part, ["change"]) { return :shifting }
  if has_any(part, ["anchor", "await", "waiting"]) { return :waiting }
  if has_any(part, ["discharg", "loading", "unloading", "cargo", "pumping"]) { return :work }
  none
}

fn act_of(label: Label, part: [Text], phrase: [Text]) -> Act? {
  if label == :laytime {
    if has_any(part, ["disconnect"]) { return :closes }
    return if has_any(part, ["tender"]) { :opens } else { none }
  }

  is_over = phrase.has("after") and label != :work and has_any(phrase, ["resum", "recommenc"])
  is_excuse = label != :work and part.has("for") and has_any(part, ["stop", "suspend"])
  if is_over or has_any(part, closers) and not is_excuse { return :closes }
  if label is :work | :waiting {
    return if has_any(part, openers) or has_any(part, ["anchored", "dropped", "await"]) {
      :mentions
    } else {
      none
    }
  }

  if has_any(part, repairs) and not has_any(part, faults) { return none }
  is_cause = has_any(phrase, closers)
  if not is_cause and (has_any(part, openers) or has_any(part, faults)) { return :opens }
  if is_cause or part.size <= 3 { :mentions } else { none }
}

fn words_of(phrase: Str) -> List<Text> { Line(phrase).tokens.map(token => token.text) }

fn has_any(words: [Text], stems: [Text]) -> Bool {
  words.any(word => stems.any(stem => word.starts_with(stem)))
}

fn has_pair(words: [Text], first: Str, second: Str) -> Bool {
  " {words.join(" ")} ".contains(" {first} {second} ")
}
