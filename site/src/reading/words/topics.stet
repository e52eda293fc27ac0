// Guesses what kind of event a phrase is about. To label a period, call `of_period`. A single time
// is labelled by cues.stet, a clause at a time.
import ../../rules/terms { Label }
import ./clauses { label_of }
import ./denials
import ./talk
import ./vocabulary { words_of }

// The kind of event that a phrase mentions, even if it's denied or only forecast. That's enough to
// tell whether words are about any event, or about the same one.
pub fn mentioned_in(phrase: Str) -> Label? { label_of(words_of(phrase)) }

// The kind of event that a period with these words records as having happened.
pub fn of_period(phrase: Str) -> Label? {
  label = try label_of(period_words(phrase))
  if label == :work and denials.denies_work(phrase) { none } else { label }
}

// A period's words, less those that only seem to name a stoppage.
pub fn period_words(phrase: Str) -> List<Text> {
  words = without_work_shifts(words_of(phrase))
  var kept = List<Text>()
  for index, word in words {
    if not denials.denies_stoppage(words, index) { kept.push(word) }
  }

  talk.without_forecasts(kept)
}

// A day or night shift is a gang, and not a move to another berth.
pub fn without_work_shifts(words: [Text]) -> List<Text> {
  List.filled_by(words.size, index => {
    before = words.get(if words.get(index - 1) == "-" { index - 2 } else { index - 1 })
    if words[index] is "shift" | "shifts" and before is some("day" | "night") {
      "gang"
    } else {
      words[index]
    }
  })
}

// Whether two phrases could be about the same kind of event. For a kind that isn't known, such as
// fog, it's enough that they share a word.
pub fn are_alike(one: Str, other: Str) -> Bool {
  if mentioned_in(one) is some(label) { return mentioned_in(other) == label }
  others = words_of(other)
  words_of(one).any(word => word.size > 2 and others.has(word))
}
