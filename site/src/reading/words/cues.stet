// Guesses what a phrase says: which kinds of event it starts, and which it ends.
import ../../rules/terms { Label }
import ../time_figures { figures_at }
import ../tokens { Line }
import ./clauses { clauses_in, label_in, label_of, speaks_of_end }
import ./denials { says_ended, without_deferred }
import ./restarts
import ./talk { before_hearsay }
import ./topics { period_words, without_work_shifts }
import ./vocabulary {
  at_rest, beginnings, blaming_verbs, cargo_work, completing, disconnecting, faults, has_any,
  hearsay, is_one_of, openers, repairs, resumptions, tendering, timings, words_of, work_resumptions,
}

// A phrase that only `mentions` an event starts one unless that's already under way.
pub type Act = opens | mentions | closes

pub data Cue { label: Label, act: Act }

pub fn find(phrase: Str) -> List<Cue> { cues_in(without_work_shifts(words_of(phrase))) }

// The same, but counting a day or night shift. That's no stoppage, but it has times as one does.
pub fn find_with_work_shifts(phrase: Str) -> List<Cue> { cues_in(words_of(phrase)) }

fn cues_in(said: [Text]) -> List<Cue> {
  words = before_hearsay(said)
  var cues = List<Cue>()
  if words.has("berthed") {
    cues = [Cue { label: :waiting, act: :closes }, Cue { label: :shifting, act: :closes }]
  }

  for clause in clauses_in(words) {
    label = label_in(clause, words) else continue
    cues.push(Cue { label, act: act_of(label, clause, words) else continue })
  }

  cues
}

// The same, for a period that's given no end. Like any period, it only has to name its event. What
// comes after its time, as in "Rain from 1400 until completion", doesn't say that it has ended.
pub fn find_onward(phrase: Str) -> List<Cue> {
  (lead, words) = (period_words(before_time(phrase)), period_words(phrase))
  subject = if label_of(lead) is none { words } else { lead }
  found = cues_in(words)
  label = label_in(subject, words) else return found
  is_started = found.any(cue => cue.label == label and cue.act != :closes)
  if is_started or has_any(subject, hearsay) or says_ended(subject) { return found }
  found.filter(cue => cue.label != label) + [Cue { label, act: :mentions }]
}

fn before_time(phrase: Str) -> Text {
  line = Line(phrase)
  var end = 0
  while end < line.tokens.size and figures_at(line, end) is none { end += 1 }
  line.quote(0, end)
}

// Whether a phrase says that the cargo work is complete, and not only that it has stopped.
pub fn is_completion(phrase: Str) -> Bool {
  find(phrase).has(Cue { label: :work, act: :closes })
    and has_any(without_deferred(before_hearsay(words_of(phrase))), completing)
}

// Whether a phrase names no event but says that something ended, as in "and stopped at 15:30".
pub fn is_bare_ending(phrase: Str) -> Bool {
  topics.mentioned_in(phrase) is none and says_ended(words_of(phrase))
}

// What such an ending closes, when it follows this phrase on its line.
pub fn ending_of(earlier: Str) -> Cue? {
  Cue { label: try label_of(without_work_shifts(words_of(earlier))), act: :closes }
}

// Whether a phrase names no event, and at most says how long something goes on.
pub fn is_only_timing(phrase: Str) -> Bool {
  tokens = Line(phrase).tokens
  tokens.all(token => token.kind == :number)
    or topics.mentioned_in(phrase) is none and is_one_of(tokens[0].text, timings)
}

fn act_of(label: Label, clause: [Text], phrase: [Text]) -> Act? {
  match label {
    :laytime if not clause.has("nor") => if has_any(without_deferred(clause), disconnecting) {
      :closes
    } else {
      none
    }
    :laytime => if has_any(clause, tendering) { :opens } else { none }
    :work | :waiting if says_ended(clause) => :closes
    :work | :waiting => if has_any(clause, openers) or has_any(clause, at_rest) {
      :mentions
    } else {
      none
    }
    else => stoppage_act(clause, phrase)
  }
}

fn stoppage_act(clause: [Text], phrase: [Text]) -> Act? {
  has_work_restarted = has_any(phrase, work_resumptions) and restarts.says_restart(phrase)
  if phrase.has("after") and (has_any(phrase, resumptions) or has_work_restarted) { return :closes }

  // In "stopped for rain" and "rain stopped work", it isn't the rain that has stopped.
  is_excuse = has_any(clause, blaming_verbs)
    and (clause.has("for") or has_any(clause, cargo_work) and not has_any(clause, beginnings))
  if says_ended(clause) and not is_excuse { return :closes }
  if has_any(clause, repairs) and not has_any(clause, faults) { return none }

  is_cause = speaks_of_end(phrase)
  if not is_cause and (has_any(clause, openers) or has_any(clause, faults)) { return :opens }
  if is_cause or clause.size <= 3 { :mentions } else { none }
}
