// Shares out the words of a line among its times.
import ./stamps { Stamp }
import ./tokens { Line, Token }

// A time stands alone, or is one end of a range such as "1415-1530".
pub type Edge = alone | from | until

pub data Passage { stamp: Stamp, edge: Edge, words: Text }

const punctuation: List<Text> = ["-", "–", "—", ":", ",", ";", ".", "|", "*", "•", "and"]

pub fn split(line: Line, times: [Stamp]) -> List<Passage> {
  var passages = List<Passage>(), first_time = 0, first_token = 0
  for index, stamp in times {
    cut = match times.get(index + 1) {
      some(next) => cut_between(line, stamp, next) else continue
      none => line.tokens.size
    }

    sharing = times[first_time..index + 1]
    words = words_of(line, first_token, cut, sharing)
    for at in first_time..=index {
      passages.push(Passage { stamp: times[at], edge: edge_of(line, times, at), words })
    }

    (first_time, first_token) = (index + 1, cut)
  }

  passages
}

fn is_range(line: Line, from: Stamp, until: Stamp) -> Bool {
  if until.first == from.end { return true }  // These are the "from" and "to" columns of a table.
  is_between = line.at(from.end) == "and" and line.at(from.first - 1) == "between"
  until.first == from.end + 1
    and (line.has_one_of(from.end, stamps.range_signs) or line.at(from.end) == "|" or is_between)
}

fn edge_of(line: Line, times: [Stamp], index: Int) -> Edge {
  if times.get(index - 1) is some(from) and is_range(line, from, times[index]) { return :until }
  if times.get(index + 1) is some(until) and is_range(line, times[index], until) { return :from }
  :alone
}

// Where the words of one time end and those of the next begin. It's none if they share them.
fn cut_between(line: Line, earlier: Stamp, later: Stamp) -> Int? {
  if is_range(line, earlier, later) { return none }
  for separator in [";", ".", ",", "and"] {
    for index in reverse earlier.end..later.first {
      is_abbreviation =
        separator == "." and line.tokens[index + 1].kind == :number and index + 1 < later.first
      if line.at(index) == separator and not is_abbreviation { return index + 1 }
    }
  }

  is_inside_sentence =
    line.has_one_of(later.first - 1, stamps.prepositions) or later.end == line.tokens.size
  if is_inside_sentence { none } else { later.first }
}

// The words from `first` up to `end`, without the times that they start or finish with.
fn words_of(line: Line, first: Int, end: Int, times: [Stamp]) -> Text {
  opening = times[0]
  closing = times[times.size - 1]
  is_one_range = times.size == 2 and is_range(line, opening, closing)
  leads = line.tokens[first..opening.first].all(is_lead_in)
  trails = line.tokens[closing.end..end].all(token => punctuation.has(token.text))

  var from = first, to = end
  if leads {
    from = if times.get(1) is some(second) and is_range(line, opening, second) {
      second.end
    } else {
      opening.end
    }
  } else if trails and (times.size == 1 or is_one_range) {
    to = opening.first
    while to > from and line.has_one_of(to - 1, stamps.prepositions) { to -= 1 }
  }

  while from < to and line.has_one_of(from, punctuation) { from += 1 }
  while to > from and line.has_one_of(to - 1, punctuation) { to -= 1 }
  line.quote(from, to)
}

fn is_lead_in(token: Token) -> Bool {
  token.kind == :sign or stamps.prepositions.has(token.text) or stamps.is_heading_word(token.text)
}
