// Tells when a time starts a period that's given no end, as in "Rain 1400-" or "Rain from 1400".
import ./cues
import ./periods
import ./stamps { Stamp }
import ./tokens { Line }

const openings: List<Text> = ["from", "fm", "since"]
const onwards: List<Text> = ["onward", "onwards"]

// What can come after a period. The empty one is the end of the line.
const closings: List<Text> = ["", ",", ";", ".", "&", "and", "/", ")", "|"]

// A time that's no end of a whole period, with whatever shows that it's the start of an open one.
pub fn recognize(line: Line, stamp: Stamp) -> Stamp {
  if stamp.edge != :alone { return stamp }
  if not line.has_one_of(stamp.first - 1, openings) and not is_left_open(line, stamp) {
    return stamp
  }

  Stamp { ..stamp, edge: :onward, end: after_sign(line, stamp.end) else stamp.end }
}

// In "Berth 1203-A" there's no period, but "Rain 1400-153" has one whose end can't be read.
pub fn is_left_open(line: Line, figures: Stamp) -> Bool {
  if after_sign(line, figures.end) is not none { return true }
  name = if line.at(figures.first - 1) == ":" { figures.first - 2 } else { figures.first - 1 }
  line.has_one_of(figures.end, stamps.range_signs)
    and cues.topic(line.at(name)) is some(label)
    and label is not (:laytime | :work)
}

// Where "onwards" ends, or a dash or a "to" that leads to nothing, if one is written here.
pub fn after_sign(line: Line, sign: Int) -> Int? {
  if line.has_one_of(sign, onwards) { return sign + 1 }
  if not line.has_one_of(sign, stamps.range_signs) or line.at(sign) == "/" { return none }
  var end = sign + 1
  while line.at(end) == "?" or line.has_one_of(end, onwards) { end += 1 }
  if end > sign + 1 or line.has_one_of(end, closings) { end } else { none }
}

// After a table's figures, a dash that stands by itself is more likely an empty cell.
pub fn is_empty_cell(line: Line, sign: Int) -> Bool {
  line.has_one_of(sign, periods.dashes)
    and not line.is_joined(sign)
    and after_sign(line, sign) is not none
}
