// Finds the times in a line of a diary, each with the date that's written beside it. It goes from
// left to right, and asks these files about what it meets, each of which needs only those above it:
// - time_figures.stet: what time of day could these figures be?
// - bare_times.stet: are figures that follow words a time?
// - open_periods.stet: does a time start a period that has no end?
// - periods.stet: are two times the ends of a period?
// - lengths.stet: is the figure after a period its length?
import ../rules/terms { minutes_per_day }
import ./bare_times
import ./dates { Near }
import ./lengths
import ./open_periods
import ./periods
import ./time_figures { Stamp, after_suffixes, figures_at, is_quantity, prepositions, range_signs }
import ./tokens { Line }

const fillers: List<Text> = [",", "(", ")", "|", ":", "t", "at", "@", "on", "from", "-", "–"]

// `heading` is a date that starts the line, and so names the day for the lines that follow. The
// stamps count their tokens in `line`, from which the periods' lengths have been taken out.
// `words_lead` is set if there are words before the first time.
pub data Stamped { line: Line, heading: dates.Written?, words_lead: Bool, stamps: List<Stamp> }

// How far a line has been read, and what has been found before that.
type Scan {
  line: Line,
  near: Near,
  index: Int = 0,
  heading: dates.Written? = none,
  stamps: List<Stamp> = [],
  has_words: Bool = false,
  words_lead: Bool = false,
  // The date that the next time will take, and the token that it starts at.
  waiting: (Int, dates.Written)? = none,
}

pub fn find(line: Line, near: Near) -> Stamped {
  var scan = Scan { line, near }
  while scan.index < scan.line.tokens.size {
    if dates.date_at(scan.line, scan.index, near) is some(date) {
      scan.read_date(date)
    } else if scan.time_here() is some(time) {
      scan.read_time(time)
    } else {
      scan.read_other_token()
    }
  }

  stamps = open_periods.recognize(scan.line, scan.stamps)
  Stamped { line: take scan.line, heading: scan.heading, words_lead: scan.words_lead, stamps }
}

fn Scan.read_date(edit self, date: dates.Written) {
  if not @has_words and @stamps.is_empty() { @heading = date }
  (@waiting, @index) = ((@index, date), date.end)
}

fn Scan.read_other_token(edit self) {
  if not is_filler(@line, @index) { @waiting = none }
  if @line.tokens[@index].kind == :word and not dates.is_heading_word(@line.at(@index)) {
    @has_words = true
    if @stamps.is_empty() { @words_lead = true }
  }

  @index += 1
}

// Whether a token can stand between a date and its time.
fn is_filler(line: Line, index: Int) -> Bool {
  line.has_one_of(index, fillers) or dates.is_weekday(line.at(index))
}

fn Scan.read_time(edit self, time: Stamp) {
  dated = @with_date(time)
  is_end = @stamps.last() is some(earlier) and periods.continues(@line, earlier, dated, @near)
  finishes_period =
    is_end or open_periods.follows_from(@line, dated.first) and @line.at(time.end) == ","

  // In "2200-2300, 5 Jan 0100-0200", the date is the second period's.
  has_next_date = finishes_period and dated.is_date_after and @next_date(time) is not none
  stamp = if has_next_date { time } else { dated }
  if is_end { @add_end(stamp) } else { @stamps.push(stamp) }
  @waiting = if finishes_period and not stamp.is_date_after { @next_date(time) } else { none }
  @index = if @waiting is some((_, date)) { date.end } else { stamp.end }
}

// A time takes the date just before it, or else one just after it, as in "1700 on 24 Dec".
fn Scan.with_date(self, time: Stamp) -> Stamp {
  if @waiting is some((first, date)) { return Stamp { ..time, first, date } }
  after = if @line.at(time.end) is "on" | "," { time.end + 1 } else { time.end }
  date = dates.date_at(@line, after, @near) else return time

  // In "0800 10/12 trucks waiting", the figures aren't a date.
  could_be_a_fraction = after == time.end and date.end == after + 3 and @line.at(after + 1) == "/"
  if date.date is none or could_be_a_fraction { return time }
  Stamp { ..time, end: date.end, date, is_date_after: true }
}

fn Scan.next_date(self, time: Stamp) -> (Int, dates.Written)? {
  periods.next_date(@line, time.end, @near)
}

// Adds a time that ends the period which the last one belongs to.
fn Scan.add_end(edit self, stamp: Stamp) {
  var until = Stamp { ..stamp, edge: :until }
  is_last_paired = @stamps.get(@stamps.size - 2) is some(before) and before.edge.pairs_with_next
  edit earlier = @stamps[@stamps.size - 1]
  if earlier.edge == :alone {
    earlier.edge = :from
    share_meridiem(edit earlier, edit until)
    lengths.remove(edit @line, earlier, until, @near)
  } else if not is_last_paired {
    earlier.edge = :column_from
  }

  @stamps.push(until)
}

// If only one end of a period says am or pm, the other is within twelve hours of it, unless each
// has its own date.
fn share_meridiem(edit from: Stamp, edit until: Stamp) {
  if from.date is not none and until.date is not none { return }
  half_day = minutes_per_day / 2
  if (until.minutes - from.minutes).floor_mod(minutes_per_day) <= half_day { return }
  match (from.half, until.half) {
    (:either, :by_meridiem) => from.minutes = (from.minutes + half_day) % minutes_per_day
    (:by_meridiem, :either) => until.minutes = (until.minutes + half_day) % minutes_per_day
    else => {}
  }
}

// Four figures could be a weight, and "11.20" a draft. So those are times only where a time is
// expected, or where something beside them says so.
fn Scan.time_here(self) -> Stamp? {
  figures = try figures_at(@line, @index)
  end = after_suffixes(@line, figures.end)
  has_colon = figures.end > @index + 1 and @line.at(@index + 1) == ":"
  if has_colon or end > figures.end { return Stamp { ..figures, end } }
  if is_quantity(@line, figures) and not @is_before_list_comma(figures) { return none }
  if @expects_time() or @is_vouched_for(figures) { figures } else { none }
}

// In "10.00-11.30,14.00-15.00" and "from 10.00,14.00-15.00", the comma is no decimal point.
fn Scan.is_before_list_comma(self, figures: Stamp) -> Bool {
  is_in_period = @stamps.last() is some(last) and @index <= last.end + 1
    or open_periods.follows_from(@line, @waiting?.0 else @index)
  is_in_period and periods.is_before_another(@line, figures, @near)
}

// One is expected before any words, after a date or a preposition, and in a column of its own.
fn Scan.expects_time(self) -> Bool {
  not @has_words
    or @waiting is not none
    or @line.has_one_of(@index - 1, prepositions)
    or @line.gap_before(@index) is some(gap) and (gap.has('\t') or gap.contains("  "))
}

// Whether the figures start a period, follow the words of an event, or go on from an earlier time.
fn Scan.is_vouched_for(self, figures: Stamp) -> Bool {
  starts_range(@line, figures, @near)
    or open_periods.is_left_open(@line, figures)
    or @words_lead and bare_times.follows_event(@line, figures, @stamps.last())
    or @stamps.last() is some(last)
      and (follows(@line, @index, last) or open_periods.is_listed(@line, figures, last))
}

fn starts_range(line: Line, figures: Stamp, near: Near) -> Bool {
  line.has_one_of(figures.end, range_signs)
    and figures_at(line, figures.end + 1) is some(second)
    and (not is_quantity(line, second) or periods.is_before_another(line, second, near))
}

// Whether the figures end a range that an earlier time began, or start the clause after it.
fn follows(line: Line, index: Int, earlier: Stamp) -> Bool {
  before = line.at(index - 1)
  if earlier.end == index - 1 and (range_signs.has(before) or before == "and") { return true }
  before is ";" | "," | "." and not line.is_joined(index) and line.at(index - 2) != "no"
}

// Gives a date that comes after a time to the times before it too, as far back as midnight.
pub fn Stamped.spread_dates(edit self) {
  for index in reverse 1..@stamps.size {
    later = copy @stamps[index]
    edit earlier = @stamps[index - 1]
    is_same_day =
      earlier.minutes < later.minutes or earlier.minutes == later.minutes and not later.edge.is_end
    if later.is_date_after and earlier.date is none and is_same_day {
      (earlier.date, earlier.is_date_after) = (later.date, true)
    }
  }
}
