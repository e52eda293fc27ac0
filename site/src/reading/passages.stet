// Shares out the words of a line among its times.
import ./dates
import ./periods
import ./stamps { Stamped }
import ./time_figures { Stamp, dashes, prepositions, suffixes }
import ./tokens { Line, Token }

// `shares_words` is set if the time before it has the same words, their own times aside. A `remark`
// follows a list of periods, and belongs to none of them.
pub data Passage { stamp: Stamp, words: Text, shares_words: Bool, remark: Text? = none }

// The tokens from `first` up to `end`, whose times share their words.
data Stretch { first: Int, end: Int, times: List<Stamp> }

const punctuation: List<Text> = ["-", "–", "—", ":", ",", ";", ".", "|", "*", "•", "and"]
const separators: List<Text> = [";", ".", ",", "and"]
const connectives: List<Text> = ["and", "then", "again", "also"]

pub fn split(found: Stamped) -> List<Passage> {
  line = found.line
  times = found.stamps
  after_date = found.heading?.end else 0
  words_lead = has_words(line, after_date, times[0].first)
  words_trail = has_words(line, times[times.size - 1].end, line.tokens.size)
  stretches = cut(line, times, words_lead and not words_trail)

  var own = List<Text?>()
  for index, stretch in stretches {
    is_remark = words_lead and index > 0 and has_only_remark(line, stretches[index - 1], stretch)
    own.push(if is_remark { none } else { words_to_lend(line, stretch, after_date) })
  }

  is_list = times.count(stamp => stamp.edge.begins_period) > 1
  var passages = List<Passage>()
  for index, stretch in stretches {
    var words = words_of(line, stretch), remark: Text? = none
    if own[index] is none and stretch.times.any(stamp => stamp.edge.begins_period) {
      if has_words_after(line, stretch) { remark = words }
      words = nearest(own, index, words_lead) else if is_list { "" } else { words }
    }

    is_repeated =
      index > 0 and subject(own, index, words_lead) == subject(own, index - 1, words_lead)
    for place, stamp in stretch.times {
      passages.push(Passage { stamp, words, shares_words: is_repeated or place > 0 })
    }

    passages[passages.size - 1].remark = remark
  }

  passages
}

// A period with no words takes the nearest before it, if the line begins with words. Otherwise it
// takes the nearest after it, or failing those, the nearest before.
fn nearest(own: [Text?], index: Int, words_lead: Bool) -> Text? {
  if not words_lead and own[index..].find_where(words => words is not none) is some(ahead) {
    return own[index + ahead]
  }

  own[try own[..index].find_last_where(words => words is not none)]
}

// A stretch's own words or those that it takes, in lower case.
fn subject(own: [Text?], index: Int, words_lead: Bool) -> Text? {
  (own[index] else try nearest(own, index, words_lead)).lower_ascii()
}

// `words_go_first` says that each period's words are written before it.
fn cut(line: Line, times: [Stamp], words_go_first: Bool) -> List<Stretch> {
  var stretches = List<Stretch>(), first_time = 0, first = 0
  for index, stamp in times {
    (end, resume) = match times.get(index + 1) {
      none => (line.tokens.size, line.tokens.size)
      some(next) if next.edge.is_end => continue
      some(next) if next.edge.begins_period and stamp.edge is :until | :onward =>
        cut_in_list(line, stamp, next, words_go_first) else continue
      some(next) => cut_in_prose(line, stamp, next) else continue
    }

    stretches.push(Stretch { first, end, times: times[first_time..index + 1] })
    (first_time, first) = (index + 1, resume)
  }

  stretches
}

// Where the words of one time end and those of the next begin. It's none if they share them.
fn cut_in_prose(line: Line, earlier: Stamp, later: Stamp) -> (Int, Int)? {
  for separator in separators {
    for index in reverse earlier.end..later.first {
      if line.at(index) == separator and not is_abbreviation(line, index, later) {
        return (index, index + 1)
      }
    }
  }

  // In "1000 Rain & from 1400 to 1500 strike", the period has its own words.
  sign = before_prepositions(line, earlier.end, later.first) - 1
  if later.edge.begins_period and sign >= earlier.end and is_parting(line, sign) {
    return (sign, sign + 1)
  }

  is_inside_sentence =
    line.has_one_of(later.first - 1, prepositions) or later.end == line.tokens.size
  if is_inside_sentence { none } else { (later.first, later.first) }
}

// The same, between two periods. A period's words may have a comma or an "and" of their own, so the
// cut is made close to the side of a period that has no words.
fn cut_in_list(line: Line, earlier: Stamp, later: Stamp, words_go_first: Bool) -> (Int, Int)? {
  opening = before_prepositions(line, earlier.end, later.first)
  bare_side = if words_go_first { earlier.end } else { opening - 1 }
  var partings = List<Int>()
  for index in earlier.end..opening {
    if is_parting(line, index) and not is_abbreviation(line, index, later) { partings.push(index) }
  }

  best = partings.min_by(index => {
    sign = line.at(index)
    (sign != ";", sign != ".", index != bare_side, sign != ",", (index - bare_side).abs())
  })

  if best is some(end) {
    var resume = end + 1
    while partings.has(resume) { resume += 1 }
    return (end, resume)
  }

  has_dash = line.has_one_of(later.end, dashes) or line.has_one_of(later.end - 1, dashes)
  is_inside_sentence =
    opening < later.first and has_words(line, earlier.end, opening) and not has_dash
  if is_inside_sentence { return none }
  if words_go_first { (earlier.end, earlier.end) } else { (opening, opening) }
}

fn is_parting(line: Line, index: Int) -> Bool {
  line.has_one_of(index, separators)
    or line.at(index) == "&"
    or periods.is_spaced_slash(line, index)
}

fn is_abbreviation(line: Line, index: Int, later: Stamp) -> Bool {
  line.at(index) == "." and line.tokens[index + 1].kind == :number and index + 1 < later.first
}

// A stretch's words, without the times that they start or finish with.
fn words_of(line: Line, stretch: Stretch) -> Text {
  times = stretch.times
  opening = times[0]
  closing = times[times.size - 1]
  is_one_range = times.size == 2 and opening.edge == :from
  leads = line.tokens[stretch.first..opening.first].all(is_lead_in)
  trails = line.tokens[closing.end..stretch.end].all(token => punctuation.has(token.text))

  var from = stretch.first, to = stretch.end
  if leads {
    from = if opening.edge == :from { times[1].end } else { opening.end }
  } else if trails and (times.size == 1 or is_one_range) {
    to = before_prepositions(line, from, opening.first)
  }

  trimmed(line, from, to)
}

// The words that another period can take, which leave out this one's times. It's none if there
// aren't any.
fn words_to_lend(line: Line, stretch: Stretch, after_date: Int) -> Text? {
  opening = stretch.times[0]
  if stretch.times[1..].any(stamp => not stamp.edge.is_end) { return words_of(line, stretch) }
  has_before = has_words(line, max(stretch.first, after_date), opening.first)
  if not has_words_after(line, stretch) {
    return if has_before { words_of(line, stretch) } else { none }
  }

  after = trimmed(line, stretch.times[stretch.times.size - 1].end, stretch.end)
  if not has_before { return after }
  "{trimmed(line, stretch.first, before_prepositions(line, stretch.first, opening.first))} {after}"
}

// In "Rain 1000-1130, 1400-1500, hatches closed", the last words aren't the second period's own.
fn has_only_remark(line: Line, earlier: Stretch, stretch: Stretch) -> Bool {
  (first, last) = (stretch.times[0], stretch.times[stretch.times.size - 1])
  before = earlier.times[earlier.times.size - 1]
  (first.edge, stretch.times.size) is (:from, 2) | (:onward, 1)
    and before.edge is :until | :onward
    and not has_words(line, before.end, first.first)
    and (line.has_one_of(last.end, separators) or line.at(last.end) == "(")
}

fn has_words_after(line: Line, stretch: Stretch) -> Bool {
  has_words(line, stretch.times[stretch.times.size - 1].end, stretch.end)
}

// Whether these tokens say anything, beyond joining one time to another.
fn has_words(line: Line, first: Int, end: Int) -> Bool {
  line.tokens[min(first, end)..end].any(token => {
    token.kind == :word
      and not is_lead_in(token)
      and not connectives.has(token.text)
      and not suffixes.has(token.text)
  })
}

fn before_prepositions(line: Line, first: Int, end: Int) -> Int {
  var index = end
  while index > first and line.has_one_of(index - 1, prepositions) { index -= 1 }
  index
}

fn trimmed(line: Line, first: Int, end: Int) -> Text {
  var from = first, to = end
  while from < to and line.has_one_of(from, punctuation) { from += 1 }
  while to > from and line.has_one_of(to - 1, punctuation) { to -= 1 }
  line.quote(from, to)
}

fn is_lead_in(token: Token) -> Bool {
  token.kind == :sign or prepositions.has(token.text) or dates.is_heading_word(token.text)
}
