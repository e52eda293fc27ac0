// Reads a pasted diary as a list of timed phrases. It never refuses a line: what it had to guess is
// flagged, and what it can't place is kept for the clerk to see.
import time { Date }
import ../rules/clock { Minute }
import ../rules/terms { minutes_per_day }
import ./passages { Edge, Passage }
import ./stamps { Stamp }
import ./tokens { Line }

pub table Doubt | explanation: Str {
  day_assumed   | "The time passed midnight with no new date, so the next day is assumed."
  out_of_order  | "This time is earlier than the line before it. Check its date."
}

// `notes` are the untimed lines that follow the phrase.
pub data Phrase {
  at: Minute,
  words: Text,
  edge: Edge = :alone,
  line_number: Int = 0,
  doubt: Doubt? = none,
  notes: List<Text> = [],
}

// The phrases are in order of time. `undated` has the lines with a time but no day to put it on.
pub data Diary { preamble: List<Text> = [], phrases: List<Phrase> = [], undated: List<Text> = [] }

type Reader {
  diary: Diary = Diary {},
  near: Date,
  day: Date? = none,
  is_day_assumed: Bool = false,
  previous: Minute? = none,
}

// `pasted_on` supplies the year, if the diary never gives one.
pub fn read(text: Str, pasted_on: Date) -> Diary {
  var reader = Reader { near: pasted_on }
  for index, line in text.lines() { reader.read_line(Line(line), index + 1) }
  reader.diary.phrases.sort_by(phrase => phrase.at)
  reader.diary
}

fn Reader.read_line(edit self, line: Line, line_number: Int) {
  if line.tokens.all(token => token.kind == :sign) { return }
  whole = line.quote(0, line.tokens.size)
  found = stamps.find(line, @near)
  if found.heading is some(heading) { @begin_day(heading.date) }
  if found.stamps.first()?.date is some(written) { @begin_day(written.date) }

  if found.stamps.is_empty() {
    is_only_a_date = found.heading is some(heading)
      and line.tokens[heading.end..].all(
        token => token.kind == :sign or stamps.is_heading_word(token.text)
      )
    if not is_only_a_date { @add_note(whole) }
  } else if @phrases_of(passages.split(line, found.stamps), line_number) is some(phrases) {
    @diary.phrases.append(phrases)
  } else {
    @diary.undated.push(whole)
  }
}

fn Reader.begin_day(edit self, date: Date?) {
  (@day, @is_day_assumed) = (date, false)
  if date is some(known) { @near = known }
}

// Text that's copied from a PDF often has the time on one line and its words on the next.
fn Reader.add_note(edit self, note: Str) {
  last = @diary.phrases.last() else return @diary.preamble.push(note)
  if not last.words.is_empty() {
    return @diary.phrases[@diary.phrases.size - 1].notes.push(note)
  }

  line_number = copy last.line_number
  for edit phrase in @diary.phrases {
    if phrase.line_number == line_number and phrase.words.is_empty() { phrase.words = note }
  }
}

fn Reader.phrases_of(edit self, found: [Passage], line_number: Int) -> List<Phrase>? {
  first = try @place_line(found[0].stamp)
  doubt: Doubt? = if @is_day_assumed {
    :day_assumed
  } else if first < (@previous else 0) {
    :out_of_order
  } else {
    none
  }

  @previous = first

  var phrases = List<Phrase>()
  for passage in found {
    at = if phrases.last() is some(earlier) { try place_after(earlier.at, passage) } else { first }
    phrases.push(Phrase { at, words: passage.words, edge: passage.edge, line_number, doubt })
  }

  phrases
}

// A line's first time is on the running day, which moves on if the time falls back past midnight.
fn Reader.place_line(edit self, stamp: Stamp) -> Minute? {
  day = try @day
  at = try minute_of(day, stamp.minutes)
  previous = @previous else return at
  is_same_day = stamp.date is none and previous <= try minute_of(day, minutes_per_day)
  if not is_same_day or previous - at <= minutes_per_day / 2 { return at }
  (@day, @is_day_assumed) = (day.plus_days(1), true)
  Minute.of(at + minutes_per_day)
}

// A later time in a line is on the same day as the one before it, unless that makes no sense.
fn place_after(earlier: Minute, passage: Passage) -> Minute? {
  if passage.stamp.date is some(written) {
    return minute_of(try written.date, passage.stamp.minutes)
  }

  at = earlier - earlier % minutes_per_day + passage.stamp.minutes
  slack = if passage.edge == :until { 0 } else { minutes_per_day / 2 }
  Minute.of(if earlier - at > slack { at + minutes_per_day } else { at })
}

pub fn minute_of(day: Date, minutes: Int) -> Minute? {
  Minute.of(day.day_number() * minutes_per_day + minutes)
}
