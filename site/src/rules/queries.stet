// The questions that have to be answered before any total is final.
import ../reading/diary { Diary }
import ../reading/diary_lines { DiaryLine }
import ../reading/events
import ../reading/phrase { Phrase }
import ./calendar
import ./call { Call }
import ./clock { Minute }
import ./counting
import ./entitlement
import ./line_queries { Worry }
import ./marks { Anchor, Mark, Party, Reading }
import ./terms { Terms }

// A question about one party's reading of a mark.
pub type Flaw = no_end | ends_before_start | lost_phrase(side: marks.Side) | in_doubt

// Why a mark has to be confirmed, where calendar time counts if it's used.
pub type Concern =
  | up_to_restart(party: Party, restart: Phrase)
  | whole_day(Minute)
  | worked_holiday(party: Party, first_used: Minute)

pub type Query =
  | no_terms
  | no_laytime
  | undated_lines
  | flawed(mark: Mark, party: Party, flaw: Flaw)
  | unconfirmed(mark: Mark, concern: Concern)
  | unmarked_without_end(Reading)
  | unclear_line(line: DiaryLine, worries: List<Worry>)

// Whether an end of a mark is one of the diary's phrases, or was typed by the clerk.
pub spec fn is_grounded(anchor: Anchor, diary: Diary) -> Bool {
  anchor.is_typed
    or any phrase in diary.phrases { phrase.at == anchor.at and phrase.words == anchor.words }
}

pub spec fn is_sound(reading: Reading, diary: Diary) -> Bool {
  reading.end is some(end)
    and reading.start.at <= end.at
    and is_grounded(reading.start, diary)
    and is_grounded(end, diary)
    and not reading.is_in_doubt
}

// An edit may have stretched such a reading, so it's asked about even if it has been conceded.
spec fn is_typed_and_doubted(reading: Reading) -> Bool {
  reading.is_in_doubt and reading.has_typed_time()
}

spec fn is_flawless(mark: Mark, diary: Diary) -> Bool {
  every party: Party {
    is_sound(entitlement.billed_reading(mark, party), diary)
      and not is_typed_and_doubted(mark.stated_by(party))
  }
}

// The mark may get used time wrong for either party, and the clerk hasn't said that it's right.
pub spec fn needs_confirming(mark: Mark, call: Call, diary: Diary) -> Bool {
  opaque

  call.terms.used_rate > entitlement.time_off_for(call.terms).rate
    and not mark.is_used_time_confirmed
    and any party: Party {
      reading = entitlement.billed_reading(mark, party)
      works_whole_day(reading, call.terms)
        or is_worked_holiday(reading, call, party)
        or any restart in diary.restarts { works_up_to(restart, reading, call.terms) }
    }
}

// The work covers some calendar time, and then ends on the restart or runs past it.
spec fn works_up_to(restart: Phrase, reading: Reading, terms: Terms) -> Bool {
  reading.label == :work
    and reading.end is some(end)
    and restart.at <= end.at
    and any minute in reading.start.at..restart.at {
      calendar.is_calendar_time(terms.calendar, minute)
    }
}

spec fn works_whole_day(reading: Reading, terms: Terms) -> Bool {
  reading.label == :work
    and reading.end is some(end)
    and any day in reading.start.at.ceil_div(1440)..end.at / 1440 {
      calendar.is_whole_day(terms.calendar, day)
    }
}

spec fn is_worked_holiday(reading: Reading, call: Call, party: Party) -> Bool {
  spells = entitlement.spells_for(call.terms, entitlement.readings_for(call.marks, party))
  reading.label == :holiday
    and reading.end is some(end)
    and any minute in reading.start.at..end.at { counting.is_used(spells, minute) }
}

pub spec fn is_clear(line: DiaryLine, call: Call, found: [Reading]) -> Bool {
  call.approves(line)
    or line_queries.worries(line, line_queries.known_events(call.marks, found)).is_empty()
}

// There's nothing left to ask. `found` has all the diary's events, and `suggestions` those that
// haven't been dealt with.
pub spec fn are_answered(
  call: Call,
  diary: Diary,
  found: [Reading],
  suggestions: [Reading],
) -> Bool {
  entitlement.is_complete(call.terms)
    and call.has_laytime()
    and diary.undated.is_empty()
    and (every event in suggestions { event.end is not none })
    and (every line in diary.lines { is_clear(line, call, found) })
    and (every mark in call.marks { not needs_confirming(mark, call, diary) })
    and every mark in call.marks { is_flawless(mark, diary) }
}

// A query is about something that's really missing. If that's in a mark, it names the party whose
// reading has to be changed.
spec fn is_warranted(
  query: Query,
  call: Call,
  diary: Diary,
  found: [Reading],
  suggestions: [Reading],
) -> Bool {
  match query {
    :no_terms => not entitlement.is_complete(call.terms)
    :no_laytime => not call.has_laytime()
    :undated_lines => not diary.undated.is_empty()
    :unmarked_without_end(event) => suggestions.has(event) and event.end is none
    :unclear_line(line, _) => diary.lines.has(line) and not is_clear(line, call, found)
    :unconfirmed(mark, _) => call.marks.has(mark) and needs_confirming(mark, call, diary)
    :flawed(mark, party, flaw) => call.marks.has(mark)
      and (mark.stated_by(party) == entitlement.billed_reading(mark, party)
        or flaw == :in_doubt and is_typed_and_doubted(mark.stated_by(party)))
      and has_flaw(mark.stated_by(party), flaw, diary)
  }
}

spec fn has_flaw(reading: Reading, flaw: Flaw, diary: Diary) -> Bool {
  match flaw {
    :no_end => reading.end is none
    :ends_before_start => reading.end is some(end) and end.at < reading.start.at
    :lost_phrase(:start) => not is_grounded(reading.start, diary)
    :lost_phrase(:end) => reading.end is some(end) and not is_grounded(end, diary)
    :in_doubt => reading.is_in_doubt
  }
}

pub fn raise(call: Call, diary: Diary, found: [Reading], suggestions: [Reading]) -> List<Query> {
  claim result.is_empty() == are_answered(call, diary, found, suggestions)
  claim every query in result { is_warranted(query, call, diary, found, suggestions) }

  // The clerk is told which mark it is.
  claim every mark in call.marks {
    if not mark.reading(:owners).is_whole() or not mark.reading(:charterers).is_whole() {
      result.any(query => query is :flawed(queried, _, _) and queried.id == mark.id)
    }
  }

  anchors = diary.phrases.map(events.anchor)
  var queries = List<Query>()
  if call.terms.tariff() is none { queries.push(:no_terms) }
  if not call.has_laytime() { queries.push(:no_laytime) }
  if not diary.undated.is_empty() { queries.push(:undated_lines) }
  flawed = call.marks.filter_map(mark => query_about(mark, anchors))
  endless: List<Query> =
    suggestions.filter(event => event.end is none).map(event => :unmarked_without_end(event))
  prove every mark in call.marks {
    (query_about(mark, anchors) is none) == is_flawless(mark, diary)
  }

  prove every mark in call.marks {
    if query_about(mark, anchors) is some(query) { flawed.has(query) }
  }

  // Without this step, the proof that each query is warranted takes a long search.
  prove every query in flawed { is_warranted(query, call, diary, found, suggestions) }
  prove flawed.is_empty() == every mark in call.marks { query_about(mark, anchors) is none }
  prove endless.is_empty() == every event in suggestions { event.end is not none }
  queries + flawed + about_used_time(call, diary) + endless + about_lines(call, diary, found)
}

// A mark is asked about once, since one confirmation answers all that could be asked.
fn about_used_time(call: Call, diary: Diary) -> List<Query> {
  claim result.is_empty() == every mark in call.marks { not needs_confirming(mark, call, diary) }
  claim every query in result {
    query is :unconfirmed(mark, _) and call.marks.has(mark) and needs_confirming(mark, call, diary)
  }

  claim result.all_distinct(query => if query is :unconfirmed(mark, _) { mark.id } else { 0 })

  prove entitlement.are_distinct(call.marks)

  call.marks.filter_map(mark => :unconfirmed(mark, try concern_about(mark, call, diary)))
}

fn concern_about(mark: Mark, call: Call, diary: Diary) -> Concern? {
  claim (result is not none) == needs_confirming(mark, call, diary)

  if mark.is_used_time_confirmed or not call.terms.counts_used_time() { return none }
  for party in Party.all {
    if restart_reached(mark.reading(party), call.terms, diary) is some(restart) {
      return :up_to_restart(party, restart)
    }
  }

  for party in Party.all {
    if whole_day_worked(mark.reading(party), call.terms) is some(day) { return :whole_day(day) }
  }

  for party in Party.all {
    if work_in_holiday(mark.reading(party), call, party) is some(first_used) {
      return :worked_holiday(party, first_used)
    }
  }

  none
}

fn restart_reached(reading: Reading, terms: Terms, diary: Diary) -> Phrase? {
  claim (result is not none)
    == any restart in diary.restarts { works_up_to(restart, reading, terms) }
  claim if result is some(restart) {
    diary.restarts.has(restart) and works_up_to(restart, reading, terms)
  }

  if reading.label != :work { return none }
  end = (try reading.end).at
  first = try terms.calendar.first_minute(reading.start.at, end)
  diary.restarts.first_where(restart => first < restart.at <= end)
}

fn whole_day_worked(reading: Reading, terms: Terms) -> Minute? {
  claim (result is not none) == works_whole_day(reading, terms)

  if reading.label != :work { return none }
  terms.calendar.first_whole_day(reading.start.at, (try reading.end).at)
}

// The first minute of a Holiday that a party's own marks say was used.
fn work_in_holiday(reading: Reading, call: Call, party: Party) -> Minute? {
  claim (result is not none) == is_worked_holiday(reading, call, party)

  if reading.label != :holiday { return none }
  first = try call.marks.filter_map(mark => first_worked(reading, mark.reading(party))).min()
  prove any mark in call.marks {
    counting.works(
      entitlement.spell_for(call.terms, entitlement.billed_reading(mark, party)),
      first,
    )
  }

  first
}

fn first_worked(holiday: Reading, work: Reading) -> Minute? {
  if work.label != :work { return none }
  first = max(holiday.start.at, work.start.at)
  if first < min((try holiday.end).at, (try work.end).at) { first } else { none }
}

// A line is asked about once, with all that's wrong with it.
fn about_lines(call: Call, diary: Diary, found: [Reading]) -> List<Query> {
  claim result.is_empty() == every line in diary.lines { is_clear(line, call, found) }
  claim every query in result {
    query is :unclear_line(line, _) and diary.lines.has(line) and not is_clear(line, call, found)
  }

  known = line_queries.known_events(call.marks, found)
  diary.lines
    .filter(line => not call.approves(line) and not line_queries.worries(line, known).is_empty())
    .map(line => :unclear_line(line, line_queries.worries(line, known)))
}

// A mark is asked about one thing at a time, and a settled one about its winner's reading first.
fn query_about(mark: Mark, anchors: [Anchor]) -> Query? {
  first = mark.settled_for() else :owners
  for party in [first, first.other()] {
    if flaw_in(mark, party, anchors) is some(flaw) { return :flawed(mark, party, flaw) }
  }

  none
}

// A conceded reading is in neither bill, so it's only asked about if an edit may have stretched it.
fn flaw_in(mark: Mark, party: Party, anchors: [Anchor]) -> Flaw? {
  reading = mark.stated_by(party)
  if mark.settled_for() == party.other() {
    return if reading.is_in_doubt and reading.has_typed_time() { :in_doubt } else { none }
  }

  end = reading.end else return :no_end
  if is_lost(reading.start, anchors) { return :lost_phrase(:start) }
  if is_lost(end, anchors) { return :lost_phrase(:end) }
  if end.at < reading.start.at { return :ends_before_start }
  if reading.is_in_doubt { :in_doubt } else { none }
}

fn is_lost(anchor: Anchor, anchors: [Anchor]) -> Bool {
  not anchor.is_typed and not anchors.has(anchor)
}
