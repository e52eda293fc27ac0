// Reads a pasted diary as a list of timed phrases. It never refuses a line: what it had to guess is
// flagged, and what it can't place is kept for the clerk to see.
import time { Date }
import ../rules/clock { Minute }
import ../rules/terms { minutes_per_day }
import ./dates { Near }
import ./headings
import ./passages { Passage }
import ./phrase { DayFlag, Phrase }
import ./stamps { Stamped }
import ./time_figures { Stamp }
import ./tokens { Line }
import ./troubled_periods { Period }
import ./words/troubles { Trouble }

// A trouble that's named, with the time of its phrase if it has one.
pub data Mention { trouble: Trouble, at: Minute? }

// A line as it was written, with the running day and the phrases that it gave their words. Those
// before the diary's first date have no `mentions`.
pub data DiaryLine {
  number: Int,
  text: Text,
  day: Date?,
  phrases: List<Phrase>,
  mentions: List<Mention>,
  troubled_periods: List<Period>,
  // It names another day but isn't read as a heading, and a time follows before the next date.
  hides_day: Bool = false,
  // It names a day that none of its times is on.
  passes_over_day: Bool,
  // One of its periods takes no time, or over twelve hours because it's taken to pass midnight.
  has_slip: Bool,
}

// The phrases are in order of time, and so are the `restarts` among them. `undated` has the lines
// with a time but no day to put it on.
pub data Diary {
  preamble: List<Text> = [],
  phrases: List<Phrase> = [],
  restarts: List<Phrase> = [],
  undated: List<Text> = [],
  lines: List<DiaryLine> = [],
}

type Reader {
  diary: Diary = Diary {},
  near: Near,
  day: Date? = none,
  is_day_assumed: Bool = false,
  // Whether the running day was written before its times, and so heads the lines that follow.
  is_under_heading: Bool = false,
  // Whether any line so far has begun with a date.
  has_headings: Bool = false,
  // The first time on the last timed line, and the start of the last period that it lists.
  previous: Minute? = none,
  last_start: Minute = 0,
  // The days of that line's times. "2400" is on the day that it ends.
  timed_days: List<Date> = [],
  // Where `diary.lines` has those that have named another day since the running one was last
  // set or used.
  unread_headings: List<Int> = [],
}

// `pasted_on` supplies the year, if the diary never gives one.
pub fn read(text: Str, pasted_on: Date) -> Diary {
  var reader = Reader { near: Near { date: pasted_on } }
  for index, line in text.lines() { reader.read_line(Line(line), index + 1) }
  reader.diary.phrases.sort_by(phrase => phrase.at)
  reader.diary.restarts = reader.diary.phrases.filter(phrase => phrase.is_restart())
  reader.diary
}

fn Reader.read_line(edit self, line: Line, line_number: Int) {
  if line.tokens.all(token => token.kind == :sign) { return }
  whole = line.quote(0, line.tokens.size)
  near = copy @near
  var found = stamps.find(line, near)
  if found.heading is some(heading) {
    @begin_day(heading.date)
    (@is_under_heading, @has_headings) = (true, true)
  }

  if not @is_under_heading { found.spread_dates() }
  var phrases = List<Phrase>()
  if found.stamps.is_empty() {
    if found.heading is none and headings.names_another_day(line, @day, @near) {
      @unread_headings.push(@diary.lines.size)
    }

    is_only_a_date = found.heading is some(heading)
      and line.tokens[heading.end..].all(
        token => token.kind == :sign or dates.is_heading_word(token.text)
      )
    if not is_only_a_date { phrases = @add_note(whole) }
  } else if @read_times(found, line_number) is some(timed) {
    phrases = timed
    @diary.phrases.extend(phrases)
    @timed_days =
      List.filled_by(phrases.size, index => day_of(phrases[index].at, found.stamps[index]))
  } else {
    @diary.undated.push(whole)
  }

  mentions = if @near.is_in_diary { mentions_in(whole, phrases) } else { [] }
  @diary.lines.push(DiaryLine {
    number: line_number,
    text: whole,
    day: @day,
    phrases,
    mentions,
    troubled_periods: troubled_periods.find(phrases, mentions),
    passes_over_day: not phrases.is_empty()
      and headings.names_day_outside(found, @timed_days, near),
    has_slip: has_slip(found.stamps, phrases),
  })
}

// A line's first date becomes the running day. But in a diary with headings, "ETD 7 Jan 0600" only
// cites its day, so it's read apart from the lines around it.
fn Reader.read_times(edit self, found: Stamped, line_number: Int) -> List<Phrase>? {
  (first, timed) = (found.stamps[0], passages.split(found))
  if first.date is some(written) {
    if @has_headings and found.words_lead and written.date != @day {
      @unread_headings.push(@diary.lines.size)
      var apart = Reader { near: @near, day: written.date, previous: @previous }
      return apart.phrases_of(timed, line_number, false)
    }

    @begin_day(written.date)
    @is_under_heading = not first.is_date_after
  }

  for index in replace(edit @unread_headings, []) { @diary.lines[index].hides_day = true }
  @phrases_of(timed, line_number, found.heading is not none)
}

// A line that has been placed has a phrase for each of its `times`.
fn has_slip(times: [Stamp], phrases: [Phrase]) -> Bool {
  for index in 1..min(times.size, phrases.size) {
    (from, until) = (times[index - 1], times[index])
    length = phrases[index].at - phrases[index - 1].at
    is_carried = until.date is none and until.minutes <= from.minutes
    if from.edge == :from and (length == 0 or is_carried and length > minutes_per_day / 2) {
      return true
    }
  }

  false
}

fn mentions_in(text: Str, phrases: [Phrase]) -> List<Mention> {
  if phrases.is_empty() {
    return troubles.named_in(text).map(trouble => Mention { trouble, at: none })
  }

  phrases.flat_map(phrase => {
    troubles.named_in(phrase.words).map(trouble => Mention { trouble, at: phrase.at })
  })
}

fn Reader.begin_day(edit self, date: Date?) {
  (@day, @is_day_assumed) = (date, false)
  @unread_headings.clear()
  if date is some(known) { @near = Near { date: known, is_in_diary: true } }
}

// Text that's copied from a PDF often has the time on one line and its words on the next. This
// returns the phrases that take the note as their words.
fn Reader.add_note(edit self, note: Str) -> List<Phrase> {
  last = @diary.phrases.last() else {
    @diary.preamble.push(note)
    return []
  }

  line_number = copy last.line_number
  has_periods = last.period_number > 0
  if not last.words.is_empty()
      or has_periods
        and @diary.phrases.any(
          phrase => phrase.line_number == line_number and not phrase.words.is_empty()
        ) {
    @diary.phrases[@diary.phrases.size - 1].notes.push(note)
    return []
  }

  var worded = List<Phrase>()
  for edit phrase in @diary.phrases {
    if phrase.line_number == line_number and phrase.words.is_empty() {
      phrase.words = note
      worded.push(phrase)
    }
  }

  worded
}

fn Reader.phrases_of(
  edit self,
  found: [Passage],
  line_number: Int,
  has_heading: Bool,
) -> List<Phrase>? {
  first = try @place_line(found[0].stamp, has_heading)
  var flag: DayFlag? = if @is_day_assumed {
    :day_assumed
  } else if first < (@previous else 0) {
    :out_of_order
  } else {
    none
  }

  (@previous, @last_start) = (first, first)

  // `ahead` is how far the list has run ahead of the running day, which a night doesn't move.
  var phrases = List<Phrase>(), period_number = 0, start = first, ahead = 0
  for index, passage in found {
    stamp = passage.stamp
    var at = if phrases.last() is some(earlier) {
      try place_after(earlier.at, stamp)
    } else {
      first
    }

    if stamp.edge.begins_period and phrases.last()?.edge is some(:until | :onward) {
      running = try @place_listed(try Minute.of(start - ahead), stamp)
      listed = place_after_night(phrases, passage) else try place_after(start, stamp)
      if listed != at and listed < start and flag is none { flag = :period_out_of_order }
      (at, ahead) = (listed, listed - running)
    } else if stamp.date is not none and not stamp.edge.is_end {
      ahead = 0
    }

    if stamp.is_date_after
        and phrases.last() is some(earlier)
        and found[index - 1].stamp.date is none
        and at - earlier.at > minutes_per_day
        and flag is none {
      flag = :start_assumed
    }

    if stamp.edge.begins_period { (period_number, start) = (period_number + 1, at) }
    phrases.push(Phrase {
      at,
      words: passage.words,
      edge: stamp.edge,
      line_number,
      period_number,
      is_first_on_line: index == 0,
      notes: if passage.remark is some(remark) { [remark] } else { [] },
    })
  }

  for edit phrase in phrases { phrase.day_flag = flag }
  phrases
}

// A line's first time is on the running day, which moves on if the time falls back past midnight.
// A time that's only earlier than the end of a list hasn't, since a list may cover the whole day.
fn Reader.place_line(edit self, stamp: Stamp, has_heading: Bool) -> Minute? {
  day = try @day
  at = try minute_of(day, stamp.minutes)
  previous = @previous else return at
  is_same_day =
    stamp.date is none and not has_heading and @last_start <= try minute_of(day, minutes_per_day)
  if not is_same_day or at >= previous or @last_start - at <= minutes_per_day / 2 { return at }
  (@day, @is_day_assumed) = (day.plus_days(1), true)
  Minute.of(at + minutes_per_day)
}

// The next period in a list goes by the start of the one before, and moves the running day, just as
// it would on a line of its own.
fn Reader.place_listed(edit self, earlier_start: Minute, stamp: Stamp) -> Minute? {
  at = try place_after(earlier_start, stamp)
  day = day_of(at, stamp)
  if stamp.date is not none {
    @begin_day(day)
  } else if @day != day {
    (@day, @is_day_assumed) = (day, true)
  }

  @last_start = at
  at
}

// In "Rain 1800-0600, 0700-0800", the second shower is on the day that the first one ended.
fn place_after_night(earlier: [Phrase], passage: Passage) -> Minute? {
  if not passage.shares_words or passage.stamp.date is not none { return none }
  first = try earlier.find_last_where(phrase => phrase.edge.begins_period)
  (start, end) = (earlier[first].at, (try earlier.get(first + 1)).at)
  crosses_midnight = start - start % minutes_per_day + minutes_per_day < end
  at = end - end % minutes_per_day + passage.stamp.minutes
  if crosses_midnight and at >= end { Minute.of(at) } else { none }
}

// A later time in a line is on the same day as the one before it, unless that makes no sense.
fn place_after(earlier: Minute, stamp: Stamp) -> Minute? {
  if stamp.date is some(written) { return minute_of(try written.date, stamp.minutes) }

  at = earlier - earlier % minutes_per_day + stamp.minutes
  slack = if stamp.edge.is_end { 0 } else { minutes_per_day / 2 }
  Minute.of(if earlier - at > slack { at + minutes_per_day } else { at })
}

fn day_of(at: Minute, stamp: Stamp) -> Date {
  Date.from_day_number((at - stamp.minutes) / minutes_per_day)
}

pub fn minute_of(day: Date, minutes: Int) -> Minute? {
  Minute.of(day.day_number() * minutes_per_day + minutes)
}
