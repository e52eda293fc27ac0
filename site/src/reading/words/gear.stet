// Tells which gear has broken down or been repaired, so that a repair ends only its own breakdown.
import ../dates
import ../time_figures { figures_at, prepositions, suffixes }
import ../tokens { Line }
import ./clauses { clauses_in, is_mended, label_of }
import ./denials { plain_words, says_ended }
import ./talk { before_hearsay }
import ./vocabulary { faults, has_any, is_one_of, qualifiers, unnamed }

// The number of the crane or hold that a phrase is about. Its words may have a time in them too.
pub fn number_in(phrase: Str) -> Int? {
  line = Line(phrase)
  var index = 0
  while index < line.tokens.size {
    if figures_at(line, index) is some(time) {
      index = time.end
    } else if line.at(index).to_int() is some(number) {
      return number
    } else {
      index += 1
    }
  }

  none
}

// The words that say what has broken down. In "Winch failed, Master informed", that's the winch.
pub fn broken_in(phrase: Str) -> List<Text> {
  clauses = clauses_in(before_hearsay(plain_words(phrase)))
  fault = clauses.find_last_where(clause => has_any(clause, faults))
    else return clauses.flat_map(names_in)
  named = clauses[..fault + 1].filter(clause => not is_mended(clause)).flat_map(names_in)
  if named.is_empty() { clauses[fault + 1..].flat_map(names_in) } else { named }
}

// The words that say what has been repaired. "Repairs completed, loading resumed" has none.
pub fn mended_in(phrase: Str) -> List<Text> {
  clauses = clauses_in(before_hearsay(plain_words(phrase)))
  named = clauses
    .filter(
      clause => label_of(clause) is some(label) and label.is_breakdown() and says_ended(clause)
    )
    .flat_map(names_in)
  if not named.is_empty() { return named }
  clauses.filter(clause => label_of(clause)?.is_breakdown() else true).flat_map(names_in)
}

// The first thing that one names has to be in the other, so a crane's motor isn't a gangway's.
pub fn is_same(one: [Text], other: [Text]) -> Bool {
  (some(first), some(second)) = (chief_name(one), chief_name(other)) else return one == other
  other.has(first) or one.has(second)
}

fn chief_name(names: [Text]) -> Text? {
  names.first_where(name => not is_one_of(name, qualifiers)) else try names.first()
}

// Their endings are cut, so that "winches" and "cranes" match their singulars.
fn names_in(clause: [Text]) -> List<Text> {
  Line(clause.join(" ")).tokens
    .filter(token => {
      token.kind == :word
        and not is_one_of(token.text, unnamed)
        and not prepositions.has(token.text)
        and not suffixes.has(token.text)
        and not dates.is_weekday(token.text)
        and dates.month_named(token.text) is none
    })
    .map(token => "{token.text.trim_suffix("s").trim_suffix("e")}")
}
