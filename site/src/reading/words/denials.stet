// Tells what a phrase says didn't happen. Each question has its own reach, so there's one rule here
// for each of them:
// - Has it ended? Not after "not", "yet", "be" or "being" in its clause: `without_deferred`.
// - Was there no work? Any negative in the work's clause says so: `denies_work`. Like restarts and
//   gear, it goes by `plain_words`, which alone knows "didn't", and that "no delays" denies
//   nothing.
// - Did a stoppage happen? Not if its word comes straight after "no", or is weather that's fine:
//   `denies_stoppage` for a period, and `denies_trouble` for a line to query.
import ./clauses { names_stoppage, speaks_of_end }
import ./vocabulary {
  all_negatives, cargo_work, deferrals, denial_separators, faults, fine, fine_stems, halts, has_any,
  is_one_of, leading_negatives, links, negatives, past_restart_verbs, rain, separators, strikes,
  words_of,
}

pub fn says_ended(words: [Text]) -> Bool { speaks_of_end(without_deferred(words)) }

// In "not yet repaired" and "to be repaired", nothing has been repaired.
pub fn without_deferred(words: [Text]) -> List<Text> {
  var kept = List<Text>(), is_denied = false
  for word in words {
    is_denied = is_one_of(word, deferrals) or is_denied and not is_one_of(word, separators)
    if not is_denied { kept.push(word) }
  }

  kept
}

// Whether a clause of the phrase says that there was no cargo work.
pub fn denies_work(phrase: Str) -> Bool {
  words = plain_words(phrase)
  for clause in words.split_where(word => is_one_of(word, denial_separators)) {
    work = clause.find_last_where(word => is_one_of(word, cargo_work)) else continue
    if has_any(clause, halts)
        or has_any(clause, negatives)
        or has_any(clause[..work], leading_negatives) {
      return true
    }
  }

  false
}

// Whether a phrase says that there was no work, or that something stopped.
pub fn says_halted(phrase: Str) -> Bool {
  denies_work(phrase) or has_any(plain_words(phrase), halts)
}

// A phrase's words, with every denial spelled out and in the clause that it's about.
pub fn plain_words(phrase: Str) -> List<Text> {
  spelled_out = phrase.lower_ascii().replace("n't", " not").replace("n’t", " not")
  without_false_denials(without_joints(words_of(spelled_out)))
}

// A sign doesn't part the words of "Loading - suspended", "Loading - resumed", "non-working" or
// "No. 2".
fn without_joints(words: [Text]) -> List<Text> {
  var kept = List<Text>()
  for index, word in words {
    is_joint = word is "-" | "–" | "(" | "."
      and words.get(index + 1) is some(next)
      and (is_one_of(next, halts)
        or is_one_of(next, negatives)
        or is_one_of(next, past_restart_verbs) and words[index + 2..].all(last => last == ")")
        or kept.last() is some("no" | "non"))
    if not is_joint { kept.push(word) }
  }

  kept
}

// "No stoppages", "No breakdowns" and "No 2 hold" deny no work.
fn without_false_denials(words: [Text]) -> List<Text> {
  var kept = List<Text>()
  for word in words.filter(word => word != "any") {
    if kept.last() is some(last)
        and is_one_of(last, all_negatives)
        and (is_one_of(word, halts)
          or last == "no"
            and (word.to_int() is not none
              or is_one_of(word, faults)
              or is_one_of(word, rain)
              or is_one_of(word, strikes))) {
      _ = kept.pop()
    } else {
      kept.push(word)
    }
  }

  kept
}

// Whether this word of a period only seems to name a stoppage. The weather itself has to be called
// fine, so "Loading fine coal stopped by weather" is still rain.
pub fn denies_stoppage(words: [Text], index: Int) -> Bool {
  follows_no(words, index) and names_stoppage(words[index])
    or words[index] == "weather" and is_called_fine(words, index)
}

// The same, for a line to query. That takes any word that begins like "fine", wherever it is, to be
// about the weather.
pub fn denies_trouble(words: [Text], index: Int) -> Bool {
  follows_no(words, index) or words[index] == "weather" and has_any(words, fine_stems)
}

fn follows_no(words: [Text], index: Int) -> Bool { words.get(index - 1) == "no" }

fn is_called_fine(words: [Text], index: Int) -> Bool {
  before = words[..index].last_where(word => not is_one_of(word, links))
  after = words[index + 1..].first_where(word => not is_one_of(word, links))
  is_one_of(before else "", fine) or is_one_of(after else "", fine)
}
