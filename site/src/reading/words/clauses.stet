// What the words of a clause say at face value, before any denial or talk is taken out.
import ../../rules/terms { Label }
import ./vocabulary {
  breakdowns, cargo_work, closers, disconnecting, has_any, holidays, hoses, is_one_of, mended, rain,
  separators, shifting, shore_gear, strikes, waiting,
}

pub fn clauses_in(words: [Text]) -> List<[Text]> {
  words.split_where(word => is_one_of(word, separators))
}

// The kind of event that some words name, or the first below if they name several.
pub fn label_of(words: [Text]) -> Label? { label_in(words, words) }

// The same for one clause. Whose breakdown it is goes by the whole of its phrase.
pub fn label_in(clause: [Text], phrase: [Text]) -> Label? {
  if clause.has("nor") or has_any(clause, hoses) and has_any(clause, disconnecting) {
    return :laytime
  }

  if has_any(clause, holidays) { return :holiday }
  if has_any(clause, strikes) { return :strike }
  if has_any(clause, rain) { return :rain }
  if has_any(clause, breakdowns) or clause.has("back") {
    return if has_any(phrase, shore_gear) { :shore_breakdown } else { :ship_breakdown }
  }

  if has_any(clause, shifting) { return :shifting }
  if has_any(clause, waiting) { return :waiting }
  if has_any(clause, cargo_work) { :work } else { none }
}

pub fn names_stoppage(word: Text) -> Bool {
  label_of([word]) is some(label) and label.is_stoppage()
}

pub fn speaks_of_end(words: [Text]) -> Bool {
  has_any(words, closers) or is_mended(words) or words.last() == "over"
}

pub fn is_mended(words: [Text]) -> Bool { has_any(words, mended) or words.has("back") }
