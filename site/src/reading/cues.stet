// Guesses what a phrase says: which kinds of event it starts, and which it ends.
import ../rules/terms { Label }
import ./dates
import ./stamps
import ./tokens { Line }
import ./words/vocabulary {
  all_negatives, bad_weather, beginnings, blaming_verbs, breakdowns, cargo_work, closers,
  completing, deferrals, denial_separators, disconnecting, faults, fine, fine_stems,
  forecast_separators, foretelling, halts, handling, has_any, hearsay, holidays, hoses, intentions,
  is_one_of, leading_negatives, links, mended, negatives, openers, outcomes, past_restart_verbs,
  qualifiers, rain, repairs, restart_verbs, resumptions, separators, shifting, shore_gear,
  side_jobs, strikes, tendering, timings, at_rest, unnamed, waiting, words_of, work_resumptions,
}

// A phrase that only `mentions` an event starts one unless that's already under way.
pub type Act = opens | mentions | closes

pub data Cue { label: Label, act: Act }

// What a line can't name without a stoppage to show for it.
pub type Trouble = bad_weather | breakdown | strike

pub fn find(phrase: Str) -> List<Cue> { cues_in(without_work_shifts(words_of(phrase))) }

// The same, but counting a day or night shift. That's no stoppage, but it has times as one does.
pub fn find_with_work_shifts(phrase: Str) -> List<Cue> { cues_in(words_of(phrase)) }

fn cues_in(said: [Text]) -> List<Cue> {
  words = before_hearsay(said)
  var cues = List<Cue>()
  if words.has("berthed") {
    cues = [Cue { label: :waiting, act: :closes }, Cue { label: :shifting, act: :closes }]
  }

  for part in words.split_where(word => is_one_of(word, separators)) {
    label = topic_of(part, words) else continue
    cues.push(Cue { label, act: act_of(label, part, words) else continue })
  }

  cues
}

// Talk about an event isn't one. But in "Rain started, Master protests", it did start. A lone
// "(expected)" is about all that comes before it.
fn before_hearsay(words: [Text]) -> [Text] {
  talk = words.find_where(word => is_one_of(word, hearsay)) else return words
  is_lone =
    talk > 0 and words[talk - 1] != "as" and words[talk + 1..].all(word => word is ")" | ".")
  if is_lone and is_one_of(words[talk], foretelling) { return [] }
  words[..words[..talk].find_last_where(word => is_one_of(word, separators)) else 0]
}

// The same, for a period that's given no end. Like any period, it only has to name its event. What
// comes after its time, as in "Rain from 1400 until completion", doesn't say that it has ended.
pub fn find_onward(phrase: Str) -> List<Cue> {
  (lead, words) = (period_words(before_time(phrase)), period_words(phrase))
  subject = if topic_of(lead, lead) is none { words } else { lead }
  found = cues_in(words)
  label = topic_of(subject, words) else return found
  is_started = found.any(cue => cue.label == label and cue.act != :closes)
  if is_started or has_any(subject, hearsay) or says_ended(subject) { return found }
  found.filter(cue => cue.label != label) + [Cue { label, act: :mentions }]
}

fn before_time(phrase: Str) -> Text {
  line = Line(phrase)
  var end = 0
  while end < line.tokens.size and stamps.figures_at(line, end) is none { end += 1 }
  line.quote(0, end)
}

// The kind of event that a phrase is about, whatever it says of it.
pub fn topic(phrase: Str) -> Label? {
  words = words_of(phrase)
  topic_of(words, words)
}

// The same, but a day or night shift isn't one.
pub fn event_topic(phrase: Str) -> Label? {
  words = without_work_shifts(words_of(phrase))
  topic_of(words, words)
}

// The kind of event that a period with these words records.
pub fn period_topic(phrase: Str) -> Label? {
  words = period_words(phrase)
  label = try topic_of(words, words)
  if label == :work and denies_work(phrase) { none } else { label }
}

// A period's words, less those that only seem to name a stoppage.
fn period_words(phrase: Str) -> List<Text> {
  words = without_work_shifts(words_of(phrase))
  var kept = List<Text>()
  for index, word in words {
    is_denied = words.get(index - 1) == "no" and names_stoppage(word)
    if not is_denied and not is_fine_weather(words, index) { kept.push(word) }
  }

  without_forecasts(kept)
}

fn names_stoppage(word: Text) -> Bool {
  topic_of([word], []) is some(label) and label is not (:laytime | :work | :waiting)
}

// A day or night shift is a gang, and not a move to another berth.
fn without_work_shifts(words: [Text]) -> List<Text> {
  List.filled_by(words.size, index => {
    before = words.get(if words.get(index - 1) == "-" { index - 2 } else { index - 1 })
    if words[index] is "shift" | "shifts" and before is some("day" | "night") {
      "gang"
    } else {
      words[index]
    }
  })
}

fn is_fine_weather(words: [Text], index: Int) -> Bool {
  if words[index] != "weather" { return false }
  before = words[..index].last_where(word => not is_one_of(word, links))
  after = words[index + 1..].first_where(word => not is_one_of(word, links))
  is_one_of(before else "", fine) or is_one_of(after else "", fine)
}

// A forecast is only about its own clause, so in "Rain, more forecast" it did rain.
fn without_forecasts(words: [Text]) -> List<Text> {
  var kept = List<Text>(), first = 0
  for end in 1..=words.size {
    clause = words[first..end]
    if end < words.size and forecast_runs_on(clause, words[end..]) { continue }
    is_talk = is_forecast(clause)
    kept.extend(clause.filter(word => not (is_talk and names_stoppage(word))))
    first = end
  }

  kept
}

// It runs on in "Rain and thunder forecast", "Rain (forecast)" and "Weather forecast - rain".
fn forecast_runs_on(clause: [Text], rest: [Text]) -> Bool {
  if rest[0] == "and" or not is_one_of(rest[0], forecast_separators) { return true }

  is_tag = has_any(rest[1..].first_items(1), foretelling)
    and rest.get(2) is none | some(")" | "," | ";" | ".")
  is_title = has_any(clause.last_items(1), foretelling)
    and clause.all(word => word == "weather" or not names_stoppage(word))
  rest[0] is "-" | "–" | "(" | "for" and (is_tag or is_title)
}

// Rain that's "as forecast", or "expected to last" or to stop, has come.
fn is_forecast(clause: [Text]) -> Bool {
  talk = clause.find_where(word => is_one_of(word, foretelling)) else return false
  clause.get(talk - 1) is not some("as" | "than") and not has_any(clause[talk..], outcomes)
}

// Whether a clause of the phrase says that there was no cargo work.
pub fn denies_work(phrase: Str) -> Bool {
  words = plain_words(phrase)
  for clause in words.split_where(word => is_one_of(word, denial_separators)) {
    work = clause.find_last_where(word => is_one_of(word, cargo_work)) else continue
    if has_any(clause, halts)
        or has_any(clause, negatives)
        or has_any(clause[..work], leading_negatives) {
      return true
    }
  }

  false
}

// Whether a phrase says that there was no work, or that something stopped.
pub fn says_halted(phrase: Str) -> Bool {
  denies_work(phrase) or has_any(plain_words(phrase), halts)
}

// Whether a clause of the phrase says that cargo work started, for the first time or again.
pub fn restarts_work(phrase: Str) -> Bool { says_restart(plain_words(phrase)) }

fn says_restart(words: [Text]) -> Bool {
  for clause in before_hearsay(words).split_where(word => is_one_of(word, separators)) {
    verb = clause.find_last_where(word => is_one_of(word, restart_verbs)) else continue
    is_denied =
      clause[..verb].any(word => is_one_of(word, all_negatives) or is_one_of(word, intentions))
    if not is_denied and (is_all_work(clause) or is_said_of_work(clause, verb)) { return true }
  }

  false
}

fn is_all_work(clause: [Text]) -> Bool {
  topic_of(clause, clause) == :work
    and not says_ended(clause)
    and not has_any(clause, halts)
    and not has_any(clause, side_jobs)
    and not has_any(clause, negatives)
}

// Where a clause is about something else too, as "Day shift resumed loading" is, its verb has to
// stand next to the work. In "Rain started loading stopped", each has a verb of its own.
fn is_said_of_work(clause: [Text], verb: Int) -> Bool {
  if not is_one_of(clause[verb], past_restart_verbs) { return false }

  // Both times in "Loading commenced 0800 completed 1400" have those words, and only one starts it.
  has_time = clause.any(word => word == ":" or word.size == 4 and word.to_int() is not none)
  if has_time and says_ended(clause) { return false }
  (before, after) = (clause[..verb], clause[verb + 1..])
  if after.first() is some(object) and is_one_of(object, handling) {
    next = after.first_items(2)
    return not has_any(next, closers) and not has_any(next, side_jobs)
  }

  before.last() is some(subject)
    and is_one_of(subject, handling)
    and (after.is_empty() or not says_ended(before))
}

// A phrase's words, with every denial spelled out and in the clause that it's about.
fn plain_words(phrase: Str) -> List<Text> {
  spelled_out = phrase.lower_ascii().replace("n't", " not").replace("n’t", " not")
  without_false_denials(without_joints(words_of(spelled_out)))
}

// A sign doesn't part the words of "Loading - suspended", "Loading - resumed", "non-working" or
// "No. 2".
fn without_joints(words: [Text]) -> List<Text> {
  var kept = List<Text>()
  for index, word in words {
    is_joint = word is "-" | "–" | "(" | "."
      and words.get(index + 1) is some(next)
      and (is_one_of(next, halts)
        or is_one_of(next, negatives)
        or is_one_of(next, past_restart_verbs) and words[index + 2..].all(last => last == ")")
        or kept.last() is some("no" | "non"))
    if not is_joint { kept.push(word) }
  }

  kept
}

// "No stoppages", "No breakdowns" and "No 2 hold" deny no work.
fn without_false_denials(words: [Text]) -> List<Text> {
  var kept = List<Text>()
  for word in words.filter(word => word != "any") {
    if kept.last() is some(last)
        and is_one_of(last, all_negatives)
        and (is_one_of(word, halts)
          or last == "no"
            and (word.to_int() is not none
              or is_one_of(word, faults)
              or is_one_of(word, rain)
              or is_one_of(word, strikes))) {
      _ = kept.pop()
    } else {
      kept.push(word)
    }
  }

  kept
}

// The troubles that a phrase names, whether or not it starts or ends an event. "Rain continuing"
// starts none, but isn't only talk.
pub fn troubles_in(phrase: Str) -> List<Trouble> {
  said = before_hearsay(words_of(phrase).filter(word => not word.starts_with("continu")))
  var named = List<Trouble>()
  for index, word in said {
    if said.get(index - 1) == "no" or word == "weather" and has_any(said, fine_stems) { continue }

    is_back_in = word == "back" and said.get(index + 1) == "in"
    if is_one_of(word, bad_weather) { named.push(:bad_weather) }
    if is_one_of(word, breakdowns) or is_back_in { named.push(:breakdown) }
    if is_one_of(word, strikes) { named.push(:strike) }
  }

  named
}

// Whether a phrase says that the cargo work is complete, and not only that it has stopped.
pub fn is_completion(phrase: Str) -> Bool {
  find(phrase).has(Cue { label: :work, act: :closes })
    and has_any(without_denied(before_hearsay(words_of(phrase))), completing)
}

// Whether a phrase names no event but says that something ended, as in "and stopped at 15:30".
pub fn is_bare_ending(phrase: Str) -> Bool {
  topic(phrase) is none and says_ended(words_of(phrase))
}

// Whether a phrase names no event, and at most says how long something goes on.
pub fn is_only_timing(phrase: Str) -> Bool {
  tokens = Line(phrase).tokens
  tokens.all(token => token.kind == :number)
    or topic(phrase) is none and is_one_of(tokens[0].text, timings)
}

// Whether two phrases could be about the same kind of event. For a kind that isn't known, such as
// fog, it's enough that they share a word.
pub fn are_alike(one: Str, other: Str) -> Bool {
  if topic(one) is some(label) { return topic(other) == label }
  others = words_of(other)
  words_of(one).any(word => word.size > 2 and others.has(word))
}

// The number of the crane or hold that a phrase is about. Its words may have a time in them too.
pub fn number_in(phrase: Str) -> Int? {
  line = Line(phrase)
  var index = 0
  while index < line.tokens.size {
    if stamps.figures_at(line, index) is some(time) {
      index = time.end
    } else if line.at(index).to_int() is some(number) {
      return number
    } else {
      index += 1
    }
  }

  none
}

// The words that say what has broken down. In "Winch failed, Master informed", that's the winch.
pub fn broken_gear(phrase: Str) -> List<Text> {
  clauses = before_hearsay(plain_words(phrase)).split_where(word => is_one_of(word, separators))
  fault = clauses.find_last_where(clause => has_any(clause, faults))
    else return clauses.flat_map(names_in)
  named = clauses[..fault + 1].filter(clause => not is_mended(clause)).flat_map(names_in)
  if named.is_empty() { clauses[fault + 1..].flat_map(names_in) } else { named }
}

// The words that say what has been repaired. "Repairs completed, loading resumed" has none.
pub fn mended_gear(phrase: Str) -> List<Text> {
  clauses = before_hearsay(plain_words(phrase)).split_where(word => is_one_of(word, separators))
  named = clauses
    .filter(clause => topic_of(clause, []) == :ship_breakdown and says_ended(clause))
    .flat_map(names_in)
  if not named.is_empty() { return named }
  clauses.filter(clause => topic_of(clause, []) is none | some(:ship_breakdown)).flat_map(names_in)
}

// The first thing that one names has to be in the other, so a crane's motor isn't a gangway's.
pub fn is_same_gear(one: [Text], other: [Text]) -> Bool {
  (some(first), some(second)) = (chief_name(one), chief_name(other)) else return one == other
  other.has(first) or one.has(second)
}

fn chief_name(names: [Text]) -> Text? {
  names.first_where(name => not is_one_of(name, qualifiers)) else try names.first()
}

// Their endings are cut, so that "winches" and "cranes" match their singulars.
fn names_in(clause: [Text]) -> List<Text> {
  Line(clause.join(" ")).tokens
    .filter(token => {
      token.kind == :word
        and not is_one_of(token.text, unnamed)
        and not stamps.prepositions.has(token.text)
        and not stamps.suffixes.has(token.text)
        and not dates.is_weekday(token.text)
        and dates.month_named(token.text) is none
    })
    .map(token => "{token.text.trim_suffix("s").trim_suffix("e")}")
}

fn topic_of(part: [Text], phrase: [Text]) -> Label? {
  if part.has("nor") or has_any(part, hoses) and has_any(part, disconnecting) { return :laytime }
  if has_any(part, holidays) { return :holiday }
  if has_any(part, strikes) { return :strike }
  if has_any(part, rain) { return :rain }
  if has_any(part, breakdowns) or part.has("back") {
    return if has_any(phrase, shore_gear) { :shore_breakdown } else { :ship_breakdown }
  }

  if has_any(part, shifting) { return :shifting }
  if has_any(part, waiting) { return :waiting }
  if has_any(part, cargo_work) { :work } else { none }
}

fn act_of(label: Label, part: [Text], phrase: [Text]) -> Act? {
  match label {
    :laytime if not part.has("nor") => if has_any(without_denied(part), disconnecting) {
      :closes
    } else {
      none
    }
    :laytime => if has_any(part, tendering) { :opens } else { none }
    :work | :waiting if says_ended(part) => :closes
    :work | :waiting => if has_any(part, openers) or has_any(part, at_rest) {
      :mentions
    } else {
      none
    }
    else => stoppage_act(part, phrase)
  }
}

fn stoppage_act(part: [Text], phrase: [Text]) -> Act? {
  has_work_restarted = has_any(phrase, work_resumptions) and says_restart(phrase)
  if phrase.has("after") and (has_any(phrase, resumptions) or has_work_restarted) { return :closes }

  // In "stopped for rain" and "rain stopped work", it isn't the rain that has stopped.
  is_excuse = has_any(part, blaming_verbs)
    and (part.has("for") or has_any(part, cargo_work) and not has_any(part, beginnings))
  if says_ended(part) and not is_excuse { return :closes }
  if has_any(part, repairs) and not has_any(part, faults) { return none }

  is_cause = speaks_of_end(phrase)
  if not is_cause and (has_any(part, openers) or has_any(part, faults)) { return :opens }
  if is_cause or part.size <= 3 { :mentions } else { none }
}

fn says_ended(words: [Text]) -> Bool { speaks_of_end(without_denied(words)) }

fn speaks_of_end(words: [Text]) -> Bool {
  has_any(words, closers) or is_mended(words) or words.last() == "over"
}

// In "not yet repaired" and "to be repaired", nothing has been repaired.
fn without_denied(words: [Text]) -> List<Text> {
  var kept = List<Text>(), is_denied = false
  for word in words {
    is_denied = is_one_of(word, deferrals) or is_denied and not is_one_of(word, separators)
    if not is_denied { kept.push(word) }
  }

  kept
}

fn is_mended(words: [Text]) -> Bool { has_any(words, mended) or words.has("back") }
