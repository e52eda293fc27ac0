// Notes what each line of a diary may have to be queried for, once they have all been read.
import time { Date }
import ../rules/clock { Minute }
import ../rules/terms { minutes_per_day }
import ./dates { Near }
import ./headings
import ./line_times { day_of }
import ./phrase { Phrase }
import ./stamps { Stamped }
import ./time_figures { Stamp }
import ./troubled_periods { Period }
import ./words/troubles { Trouble }

// A line as the reader left it. `phrases` are those that it gave their words, so an untimed line
// may have those of the line above. `near` is as it was before the line, and `day` as it was after.
pub data ReadLine {
  number: Int,
  text: Text,
  found: Stamped,
  phrases: List<Phrase>,
  near: Near,
  day: Date?,
  is_remark: Bool,
  // Whether the diary's first date has come, on this line or above it.
  is_dated: Bool,
}

// A trouble that's named, with the time of its phrase if it has one.
pub data Mention { trouble: Trouble, at: Minute? }

// A line as it was written, with the running day and the phrases that it gave their words. Those
// before the diary's first date have no `mentions`.
pub data DiaryLine {
  number: Int,
  text: Text,
  day: Date?,
  phrases: List<Phrase>,
  mentions: List<Mention>,
  troubled_periods: List<Period>,
  // It names another day but isn't read as a heading, and a time follows before the next date.
  hides_day: Bool,
  // It names a day that none of its times is on.
  passes_over_day: Bool,
  // One of its periods takes no time, or over twelve hours because it's taken to pass midnight.
  has_slip: Bool,
}

pub fn check(lines: [ReadLine]) -> List<DiaryLine> {
  is_day_needed = needs_for_day(lines)
  List.filled_by(lines.size, index => {
    line = lines[index]
    mentions = if line.is_dated { mentions_in(line.text, line.phrases) } else { [] }
    DiaryLine {
      number: line.number,
      text: line.text,
      day: line.day,
      phrases: line.phrases,
      mentions,
      troubled_periods: troubled_periods.find(line.phrases, not mentions.is_empty()),
      hides_day: is_day_needed[index] and line.names_another_day(),
      passes_over_day: not line.phrases.is_empty()
        and headings.names_day_outside(
          line.found,
          days_of_last_times(lines[..index + 1]),
          line.near,
        ),
      has_slip: has_slip(line.found.stamps, line.phrases),
    }
  })
}

// For each line, whether a time below it takes the running day before a date sets that again.
fn needs_for_day(lines: [ReadLine]) -> List<Bool> {
  var needs = List.filled(lines.size, false)
  for index in reverse 1..lines.size {
    below = lines[index]
    needs[index - 1] = not below.sets_day() and (below.has_running_times() or needs[index])
  }

  needs
}

// A remark's times neither set the running day nor need it.
fn ReadLine.has_running_times(self) -> Bool { not @found.stamps.is_empty() and not @is_remark }

fn ReadLine.sets_day(self) -> Bool {
  @found.heading is not none or @has_running_times() and @found.stamps[0].date is not none
}

fn ReadLine.names_another_day(self) -> Bool {
  if not @found.stamps.is_empty() { return @is_remark }
  @found.heading is none and headings.names_another_day(@found.line, @day, @near)
}

// The days of the times on the last of these lines to have had its own placed. An untimed line that
// supplies their words goes by those days too.
fn days_of_last_times(lines: [ReadLine]) -> List<Date> {
  timed = lines.last_where(line => not line.found.stamps.is_empty() and not line.phrases.is_empty())
    else panic("every phrase comes from a timed line")
  List.filled_by(timed.phrases.size, index => {
    day_of(timed.phrases[index].at, timed.found.stamps[index])
  })
}

// A line that has been placed has a phrase for each of its `times`.
fn has_slip(times: [Stamp], phrases: [Phrase]) -> Bool {
  for index in 1..min(times.size, phrases.size) {
    (from, until) = (times[index - 1], times[index])
    length = phrases[index].at - phrases[index - 1].at
    is_carried = until.date is none and until.minutes <= from.minutes
    if from.edge == :from and (length == 0 or is_carried and length > minutes_per_day / 2) {
      return true
    }
  }

  false
}

fn mentions_in(text: Str, phrases: [Phrase]) -> List<Mention> {
  if phrases.is_empty() {
    return troubles.named_in(text).map(trouble => Mention { trouble, at: none })
  }

  phrases.flat_map(phrase => {
    troubles.named_in(phrase.words).map(trouble => Mention { trouble, at: phrase.at })
  })
}
