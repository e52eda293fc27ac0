// A call that's twelve hours over, at 600 dollars an hour, for tests to add lines to.
import ../reading/events
import ../reading/phrase { Phrase }
import ../rules/call { Call }
import ../rules/terms { Terms }
import ../wording
import ./calls { approving, bill_if_final, call_of, mark_all }

pub const usual_diary =
  "4 Jan 2027\n0600 NOR tendered\n0800 Commenced loading\n5 Jan 2027\n1800 Completed loading"

pub const usual_terms = Terms { hours: 24, demurrage: 14_400, despatch: 7200 }

// The usual diary, with more lines at the end of its first day and the start of its second. They
// begin at line 4.
pub fn diary_with(lines: Str, next_day: Str = "") -> Text {
  usual_diary.replace("5 Jan 2027", "{lines}\n5 Jan 2027\n{next_day}".trim_suffix("\n"))
}

// Nothing is marked.
pub fn call_with(lines: Str) -> Call { call_of(diary_with(lines), terms: usual_terms) }

// Any diary under the usual terms, with every suggestion marked.
pub fn pasted(text: Str) -> Call { mark_all(call_of(text, terms: usual_terms)) }

pub fn adding(lines: Str, next_day: Str = "") -> Call {
  pasted(diary_with(lines, next_day: next_day))
}

// The final bill once every suggestion is marked, or none if there's a query. Every line is taken
// to be right, so that a query about one can't stand in for a query about an event.
pub fn bill(lines: Str) -> Text? { wording.amount(try bill_if_final(approving(adding(lines)))) }

// The phrases of just the added lines.
pub fn phrases(lines: Str) -> List<Phrase> {
  call_with(lines)
    .diary().phrases
    .filter(phrase => 4 <= phrase.line_number < 4 + lines.lines().size)
}

pub fn words(lines: Str) -> List<Text> { phrases(lines).map(phrase => phrase.words) }

pub fn stoppages(lines: Str) -> List<Text> {
  found = events.find(call_with(lines).diary().phrases)
  found.filter(event => event.label is not (:laytime | :work)).map(event => {
    end = if event.end is some(last) { wording.since(event.start.at, last.at) } else { "?" }
    "{event.label.name} {wording.moment(event.start.at)}-{end}"
  })
}
