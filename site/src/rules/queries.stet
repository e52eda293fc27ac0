// The questions that have to be answered before any total is final.
import ../reading/diary { Diary }
import ../reading/events
import ./call { Call }
import ./marks { Anchor, Mark, Party, Reading }

// A question about one party's reading of a mark.
pub type Flaw = no_end | ends_before_start | lost_phrase(side: marks.Side)

pub type Query =
  | no_terms
  | no_laytime
  | undated_lines
  | flawed(mark: Mark, party: Party, flaw: Flaw)
  | unmarked_without_end(Reading)

pub fn raise(call: Call, diary: Diary, suggestions: [Reading]) -> List<Query> {
  // An event without an end always raises a query, whether it has been marked or only found.
  claim if result.is_empty() {
    every mark in call.marks {
      every party: Party {
        mark.reading(party).end is some(end) and mark.reading(party).start.at <= end.at
      }
    }
  }

  claim if result.is_empty() {
    every event in suggestions { event.end is not none }
  }

  // The clerk is told which mark it is.
  claim every mark in call.marks {
    if not mark.reading(:owners).is_whole() or not mark.reading(:charterers).is_whole() {
      result.any(query => query is :flawed(queried, _, _) and queried.id == mark.id)
    }
  }

  anchors = diary.phrases.map(events.anchor)
  var queries = List<Query>()
  if call.terms.tariff() is none { queries.push(:no_terms) }
  if not call.has_laytime() { queries.push(:no_laytime) }
  if not diary.undated.is_empty() { queries.push(:undated_lines) }
  for mark in call.marks {
    if query_about(mark, anchors) is some(query) { queries.push(query) }
  }

  for event in suggestions {
    if event.end is none { queries.push(:unmarked_without_end(event)) }
  }

  queries
}

// A mark is asked about one thing at a time.
fn query_about(mark: Mark, anchors: [Anchor]) -> Query? {
  if flaw_in(mark.reading(:owners), anchors) is some(flaw) {
    return :flawed(mark, mark.settled_for() else :owners, flaw)
  }

  :flawed(mark, :charterers, try flaw_in(mark.reading(:charterers), anchors))
}

fn flaw_in(reading: Reading, anchors: [Anchor]) -> Flaw? {
  end = reading.end else return :no_end
  if is_lost(reading.start, anchors) { return :lost_phrase(:start) }
  if is_lost(end, anchors) { return :lost_phrase(:end) }
  if end.at < reading.start.at { :ends_before_start } else { none }
}

fn is_lost(anchor: Anchor, anchors: [Anchor]) -> Bool {
  not anchor.is_typed and not anchors.has(anchor)
}
