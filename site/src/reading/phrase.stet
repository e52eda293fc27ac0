// A time in the diary, with the words that go with it.
import ../rules/clock { Minute }
import ./time_figures { Edge }
import ./words/restarts

// Why a line's times may be on the wrong day. It's a warning, and doesn't hold up the total.
pub table DayFlag     | is_guess: Bool | explanation: Str {
  day_assumed         | true           | "The time passed midnight with no new date, so the next day is assumed."
  out_of_order        | false          | "This time is earlier than the line before it. Check its date."
  period_out_of_order | false          | "A period on this line starts earlier than the one before it. Check its date."
  start_assumed       | true           | "Only a later time on this line has a date. Check the day of the one before it."
}

// The two ends of a period have the same `line_number` and `period_number`, and all the phrases of
// a line have its `day_flag`. `notes` are the untimed lines and remarks that follow.
pub data Phrase {
  at: Minute,
  words: Text,
  edge: Edge = :alone,
  line_number: Int = 0,
  period_number: Int = 0,
  is_first_on_line: Bool = false,
  day_flag: DayFlag? = none,
  notes: List<Text> = [],
}

// The clerk is warned once for each line.
pub fn Phrase.shown_flag(self) -> DayFlag? {
  if @is_first_on_line { @day_flag } else { none }
}

// A restart is a phrase, other than a period, that says that cargo work started or started again.
pub fn Phrase.is_restart(self) -> Bool { @edge == :alone and restarts.restarts_work(@words) }
