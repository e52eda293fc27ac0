// Tells which times in a line are the two ends of a period.
import ./dates { Near }
import ./open_periods
import ./time_figures { Stamp, after_suffixes, dashes, figures_at, has_unit, range_signs }
import ./tokens { Line }

// Whether a time ends the period that the time before it belongs to.
pub fn continues(line: Line, earlier: Stamp, later: Stamp, near: Near) -> Bool {
  if not is_range(line, earlier, later) { return false }
  if earlier.edge == :until { return not begins_another(line, earlier, later, near) }

  // In "from 1000 / 1400-1500", the first period has no end.
  not (open_periods.follows_from(line, earlier.first)
    and is_spaced_slash(line, earlier.end)
    and leads_to_end(line, later.end, near))
}

fn is_range(line: Line, from: Stamp, until: Stamp) -> Bool {
  if until.first == from.end { return true }  // These are the "from" and "to" columns of a table.
  is_between = line.at(from.end) == "and" and line.at(from.first - 1) == "between"
  until.first == from.end + 1
    and (line.has_one_of(from.end, range_signs) or line.at(from.end) == "|" or is_between)
}

// A spaced slash parts any two periods, and spaces alone part those that are written with a dash.
pub fn begins_another(line: Line, earlier: Stamp, later: Stamp, near: Near) -> Bool {
  is_open = open_periods.leads_nowhere(line, later.end)
  if is_spaced_slash(line, earlier.end) {
    return is_open or leads_to_end(line, later.end, near) or is_end(line, later.end, near)
  }

  later.first == earlier.end
    and (is_open or line.has_one_of(later.end, dashes) and leads_to_end(line, later.end, near))
}

pub fn is_spaced_slash(line: Line, index: Int) -> Bool {
  line.at(index) == "/" and not (line.is_joined(index) and line.is_joined(index + 1))
}

// Whether a period is written here, with or without a date.
pub fn begins_at(line: Line, index: Int, near: Near) -> Bool {
  sign_of(line, index, near) is not none
}

// Where the dash or the "to" is, in a period that's written here.
pub fn sign_of(line: Line, index: Int, near: Near) -> Int? {
  var first = dates.written_at(line, index, near)?.end else index
  while line.at(first) is ":" | "from" | "fm" { first += 1 }
  sign = after_suffixes(line, (try figures_at(line, first)).end)
  if open_periods.leads_nowhere(line, sign) or leads_to_end(line, sign, near) { sign } else { none }
}

// In "10.00-11.30,14.00-15.00", the comma isn't a decimal point.
pub fn is_before_another(line: Line, figures: Stamp, near: Near) -> Bool {
  line.at(figures.end) == "," and begins_at(line, figures.end + 1, near)
}

// The date of the period that's listed after one that ends here, and where that date starts.
pub fn next_date(line: Line, end: Int, near: Near) -> (Int, dates.Written)? {
  first = if line.at(end) == "," { end + 1 } else { end }
  date = try dates.written_at(line, first, near)
  if begins_at(line, first, near) { (first, date) } else { none }
}

fn leads_to_end(line: Line, sign: Int, near: Near) -> Bool {
  line.has_one_of(sign, range_signs) and is_end(line, sign + 1, near)
}

fn is_end(line: Line, index: Int, near: Near) -> Bool {
  figures_at(line, dates.date_at(line, index, near)?.end else index) is some(figures)
    and not has_unit(line, figures)
}
