// Tells when a time starts a period that's given no end, as in "Rain 1400-" or "Rain from 1400".
import ./time_figures { Stamp, dashes, range_signs }
import ./tokens { Line }
import ./words/topics

const openings: List<Text> = ["from", "fm", "since"]
const onwards: List<Text> = ["onward", "onwards"]

// What can come after a period. The empty one is the end of the line.
const closings: List<Text> = ["", ",", ";", ".", "&", "and", "/", ")", "|"]

// Finds the open periods among a line's times, and extends each over the sign that leaves it open.
pub fn recognize(line: Line, times: [Stamp]) -> List<Stamp> {
  is_list = times.any(stamp => stamp.edge == :from)
  List.filled_by(times.size, index => {
    stamp = times[index]
    is_open = follows_from(line, stamp.first)
      or is_left_open(line, stamp)
      or after_sign(line, stamp.end) is not none
      or is_list and dashes_to_event(line, stamp, times.get(index + 1)?.first else line.tokens.size)
    if stamp.edge != :alone or not is_open { return stamp }
    Stamp { ..stamp, edge: :onward, end: after_sign(line, stamp.end) else stamp.end }
  })
}

// As in "1400- Rain", but not "1400- Pilot on board".
fn dashes_to_event(line: Line, stamp: Stamp, end: Int) -> Bool {
  line.is_joined(stamp.end)
    and leads_nowhere(line, stamp.end)
    and topics.mentioned_in(line.quote(stamp.end, end)) is not none
}

pub fn follows_from(line: Line, first: Int) -> Bool { line.has_one_of(first - 1, openings) }

// In "Berth 1203-A" there's no period, but "Rain 1400-153" has one whose end can't be read.
pub fn is_left_open(line: Line, figures: Stamp) -> Bool {
  if after_sign(line, figures.end) is not none and not is_empty_cell(line, figures.end) {
    return true
  }

  name = if line.at(figures.first - 1) == ":" { figures.first - 2 } else { figures.first - 1 }
  line.has_one_of(figures.end, range_signs)
    and topics.mentioned_in(line.at(name)) is some(label)
    and label is not (:laytime | :work)
}

// Where "onwards" ends, or a dash or a "to" that leads to nothing, if one is written here.
pub fn after_sign(line: Line, sign: Int) -> Int? {
  if line.has_one_of(sign, onwards) { return sign + 1 }
  if not line.has_one_of(sign, range_signs) or line.at(sign) == "/" { return none }
  var end = sign + 1
  while line.at(end) == "?" or line.has_one_of(end, onwards) { end += 1 }
  if end > sign + 1 or line.has_one_of(end, closings) { end } else { none }
}

// The same, or a dash that only has words after it, as in "1400- Rain".
pub fn leads_nowhere(line: Line, sign: Int) -> Bool {
  after_sign(line, sign) is not none
    or line.has_one_of(sign, dashes)
      and line.tokens.get(sign + 1)?.kind == :word
      and not line.is_joined(sign + 1)
}

// Whether such figures go on from a list, and so are a time.
pub fn is_listed(line: Line, figures: Stamp, earlier: Stamp) -> Bool {
  earlier.edge == :until
    and leads_nowhere(line, figures.end)
    and (line.has_one_of(figures.first - 1, closings) or line.is_joined(figures.end))
}

// After a table's figures, a dash that stands by itself is more likely an empty cell.
pub fn is_empty_cell(line: Line, sign: Int) -> Bool {
  line.has_one_of(sign, dashes) and not line.is_joined(sign) and leads_nowhere(line, sign)
}
