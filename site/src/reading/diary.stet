// Reads a pasted diary as a list of timed phrases. It never refuses a line: what it had to guess is
// flagged, and what it can't place is kept for the clerk to see.
import time { Date }
import ./dates
import ./diary_lines { DiaryLine, ReadLine }
import ./passages { Passage }
import ./phrase { Phrase }
import ./running_day { RunningDay, Timing }
import ./stamps { Stamped }
import ./tokens { Line }

// The phrases are in order of time, and so are the `restarts` among them. `undated` has the lines
// with a time but no day to put it on.
pub data Diary {
  preamble: List<Text> = [],
  phrases: List<Phrase> = [],
  restarts: List<Phrase> = [],
  undated: List<Text> = [],
  lines: List<DiaryLine> = [],
}

type Reader { diary: Diary = Diary {}, running: RunningDay }

// `pasted_on` supplies the year, if the diary never gives one.
pub fn read(text: Str, pasted_on: Date) -> Diary {
  var reader = Reader { running: RunningDay(pasted_on) }, lines = List<ReadLine>()
  for index, written in text.lines() {
    line = Line(written)
    if line.tokens.any(token => token.kind != :sign) {
      lines.push(reader.read_line(line, index + 1))
    }
  }

  reader.diary.phrases.sort_by(phrase => phrase.at)
  reader.diary.restarts = reader.diary.phrases.filter(phrase => phrase.is_restart())
  reader.diary.lines = diary_lines.check(lines)
  reader.diary
}

fn Reader.read_line(edit self, line: Line, number: Int) -> ReadLine {
  text = line.quote(0, line.tokens.size)
  near = copy @running.near
  var found = stamps.find(line, near)
  if found.heading is some(heading) { @running.follow_heading(heading.date) }
  if not @running.is_under_heading { found.spread_dates() }
  is_remark = @running.is_remark(found)

  var phrases = List<Phrase>()
  if found.stamps.is_empty() {
    if not is_only_a_date(found) { phrases = @add_note(text) }
  } else if @read_times(found, number, is_remark) is some(timed) {
    phrases = timed
    @diary.phrases.extend(phrases)
  } else {
    @diary.undated.push(text)
  }

  is_dated = @running.near.is_in_diary
  ReadLine { number, text, found, phrases, near, day: @running.day, is_remark, is_dated }
}

fn is_only_a_date(found: Stamped) -> Bool {
  found.heading is some(heading)
    and found.line.tokens[heading.end..].all(
      token => token.kind == :sign or dates.is_heading_word(token.text)
    )
}

// It's none if a time has no day to be put on.
fn Reader.read_times(edit self, found: Stamped, number: Int, is_remark: Bool) -> List<Phrase>? {
  line = passages.split(found)
  timing = if is_remark {
    @running.place_remark(line)
  } else {
    @running.place_line(line, found.heading is not none)
  }

  phrases_of(line, try timing, number)
}

fn phrases_of(line: [Passage], timing: Timing, line_number: Int) -> List<Phrase> {
  var phrases = List<Phrase>(), period_number = 0
  for index, passage in line {
    if passage.stamp.edge.begins_period { period_number += 1 }
    phrases.push(Phrase {
      at: timing.times[index],
      words: passage.words,
      edge: passage.stamp.edge,
      line_number,
      period_number,
      is_first_on_line: index == 0,
      day_flag: timing.flag,
      notes: if passage.remark is some(remark) { [remark] } else { [] },
    })
  }

  phrases
}

// Text that's copied from a PDF often has the time on one line and its words on the next. This
// returns the phrases that take the note as their words.
fn Reader.add_note(edit self, note: Str) -> List<Phrase> {
  last = @diary.phrases.last() else {
    @diary.preamble.push(note)
    return []
  }

  line_number = copy last.line_number
  has_periods = last.period_number > 0
  if not last.words.is_empty()
      or has_periods
        and @diary.phrases.any(
          phrase => phrase.line_number == line_number and not phrase.words.is_empty()
        ) {
    @diary.phrases[@diary.phrases.size - 1].notes.push(note)
    return []
  }

  var worded = List<Phrase>()
  for edit phrase in @diary.phrases {
    if phrase.line_number == line_number and phrase.words.is_empty() {
      phrase.words = note
      worded.push(phrase)
    }
  }

  worded
}
