// One port call: its diary, its terms and its marks. This is all that's saved.
import json { Json }
import time { Date }
import ../reading/diary { Diary }
import ../reading/diary_lines { DiaryLine }
import ./approvals { Approval }
import ./entitlement
import ./marks { Anchor, Mark, Party, Reading }
import ./old_quotes
import ./revision { Draft, Revision }
import ./terms { Label, Terms }

// A suggestion that the clerk has turned down.
pub data Dismissal { start: Anchor, label: Label }

const current_edition = 4

pub data Call {
  vessel: Text,
  port: Text,
  text: Text,
  pasted_on: Date,
  terms: Terms = Terms {},
  marks: List<Mark> = [],
  dismissed: List<Dismissal> = [],
  approved: List<Approval> = [],
  // The edition of the diary reader whose words the marks and dismissals are known to quote.
  edition: Int = 1,
} where are_distinct(marks)

pub Call is Json { is_saved = true }

// No two marks share an id, and only one says when laytime runs.
fn are_distinct(marks: [Mark]) -> Bool {
  Set.of(marks.map(mark => mark.id)).size == marks.size
    and marks.count(mark => mark.is_laytime()) <= 1
}

pub fn Call.diary(self) -> Diary { diary.read(@text, @pasted_on) }

// The call with its marks and dismissals quoting the diary as it's read today. Their times stay.
pub fn Call.up_to_date(self) -> Call {
  claim result.marks.size == @marks.size
  claim every index, mark in @marks { old_quotes.is_alike(result.marks[index], mark) }

  if @edition >= current_edition { return self }
  source = old_quotes.Source { text: @text, read: @diary(), edition: @edition }
  marks = @marks.map(mark => old_quotes.renew_mark(mark, source))
  dismissed = @dismissed.map(dismissal => Dismissal {
    ..dismissal,
    start: old_quotes.renew(dismissal.start, :start, source),
  })

  Call { ..self, marks, dismissed, edition: current_edition }
}

pub fn Call.has_laytime(self) -> Bool { @marks.any(mark => mark.is_laytime()) }

// Returns the new mark's id, or none if it would be a second laytime.
pub fn Call.add_mark(edit self, reading: Reading) -> Int? {
  claim (result is none) == (reading.label == :laytime and (old self).has_laytime())
  claim if result is some(id) {
    @marks == old @marks + [Mark { id, position: :agreed(reading) }]
  } else {
    @marks == old @marks
  }

  if reading.label == :laytime and @has_laytime() { return none }
  id = unused_id(@marks.map(mark => mark.id))

  // allow(slow-guard): a call has dozens of marks at most.
  @marks.push(Mark { id, position: :agreed(reading) })
  id
}

// The one after the highest, unless a file has brought in the highest that there is.
fn unused_id(ids: [Int]) -> Int {
  claim not ids.has(result)

  var id = (ids.max() else 0).checked_add(1) else 1
  while ids.has(id) { id += 1 }
  id
}

pub fn Call.remove_mark(edit self, id: Int) {
  // allow(slow-guard): a call has dozens of marks at most.
  @marks.retain(mark => mark.id != id)
}

// Does nothing if the mark has gone, as it may have in another tab.
pub fn Call.change_mark(edit self, id: Int, change: fn(edit Mark)) {
  index = @marks.find_where(mark => mark.id == id) else return
  var mark = copy @marks[index]
  change(edit mark)
  @marks[index] = mark
}

// Settles a dispute against a party.
pub fn Call.concede(edit self, id: Int, party: Party) {
  // That party is then billed on the readings that its price was worked out from, and the other
  // party just as before.
  spec is_open = every mark in old @marks { mark.id != id or mark.is_in_dispute() }
  claim if is_open {
    entitlement.readings_for(@marks, party) == entitlement.readings_conceding(old @marks, party, id)
      and entitlement.readings_for(@marks, party.other())
        == entitlement.readings_for(old @marks, party.other())
  }

  claim identical(@terms, old @terms) and @text == old @text

  @change_mark(id, mark => mark.settle(party.other()))
}

// The clerk has said what to do about an event: it's turned down, or marked as it was suggested. Or
// its phrase has other marks, enough for all the events left there, or for all with its label.
// Marks of cargo work only count towards the cargo work that's left.
pub spec fn Call.has_dealt_with(self, event: Reading, found: [Reading]) -> Bool {
  if event.label == :laytime { return @has_laytime() }
  others = @marks.filter(mark => {
    starts_event(mark, event.start) and not found.any(other => is_mark_of(mark, other))
  })

  left = found.filter(other => {
    other.start == event.start
      and other.label != :laytime
      and not @marks.any(mark => is_mark_of(mark, other))
  })

  @dismissed.has(Dismissal { start: event.start, label: event.label })
    or @marks.any(mark => is_mark_of(mark, event))
    or others.size >= left.size
      and others.count(mark => not mark.is_only_work()) >= left.count(other => other.label != :work)
    or others.count(mark => mark.label() == event.label)
      >= left.count(other => other.label == event.label)
}

// Either party's reading starts here, whatever its label. Laytime is no event.
spec fn starts_event(mark: Mark, start: Anchor) -> Bool {
  not mark.is_laytime()
    and (mark.stated_by(:owners).start == start or mark.stated_by(:charterers).start == start)
}

// The mark is this event just as it was suggested, on one party's reading at least.
spec fn is_mark_of(mark: Mark, event: Reading) -> Bool {
  starts_event(mark, event.start)
    and mark.label() == event.label
    and (mark.stated_by(:owners).end == event.end or mark.stated_by(:charterers).end == event.end)
}

// The events that have been found in the diary, less those that are marked or turned down.
pub fn Call.suggestions(self, found: [Reading]) -> List<Reading> {
  claim result == found.filter(event => not @has_dealt_with(event, found))

  // No event drops out of sight unless the clerk has turned it down, or put a mark on its phrase
  // that isn't some other event's.
  claim every event in found {
    result.has(event)
      or event.label == :laytime
      or @dismissed.any(dismissal => dismissal.start == event.start)
      or any mark in @marks {
        is_mark_of(mark, event)
          or starts_event(mark, event.start) and not found.any(other => is_mark_of(mark, other))
      }
  }

  // However much cargo work is marked on its phrase, it hides no event of another kind.
  claim every event in found {
    result.has(event)
      or event.label is :laytime | :work
      or @dismissed.has(Dismissal { start: event.start, label: event.label })
      or any mark in @marks {
        starts_event(mark, event.start)
          and (mark.label() != :work
            or mark.stated_by(:owners).label is not (:work | :no_exception))
      }
  }

  found.filter(event => @is_pending(event, found))
}

fn Call.is_pending(self, event: Reading, found: [Reading]) -> Bool {
  claim result == not @has_dealt_with(event, found)

  if event.label == :laytime { return not @has_laytime() }
  if @has_mark_of(event) or @dismissed.has(Dismissal { start: event.start, label: event.label }) {
    return false
  }

  // A mark that has been relabelled, or given another end, still answers the event it came from.
  altered = @marks.filter(mark => {
    not mark.is_laytime()
      and mark.starts_with(event.start)
      and not found.any(other => mark.is_taken_from(other))
  })

  rivals = found.filter(other => {
    other.start == event.start and other.label != :laytime and not @has_mark_of(other)
  })

  proof filter_same(
    @marks,
    mark => not mark.is_laytime()
      and mark.starts_with(event.start)
      and not found.any(other => mark.is_taken_from(other)),
    mark => starts_event(mark, event.start) and not found.any(other => is_mark_of(mark, other)),
  )

  proof filter_same(
    found,
    other => other.start == event.start and other.label != :laytime and not @has_mark_of(other),
    other => other.start == event.start
      and other.label != :laytime
      and not @marks.any(mark => is_mark_of(mark, other)),
  )

  besides_work = altered.count(mark => not mark.is_only_work())
  (altered.size < rivals.size or besides_work < rivals.count(other => other.label != :work))
    and altered.count(mark => mark.label() == event.label)
      < rivals.count(other => other.label == event.label)
}

fn Call.has_mark_of(self, event: Reading) -> Bool { @marks.any(mark => mark.is_taken_from(event)) }

pub fn Call.dismiss(edit self, event: Reading) {
  claim @dismissed == old @dismissed + [Dismissal { start: event.start, label: event.label }]

  @dismissed.push(Dismissal { start: event.start, label: event.label })
}

pub fn Call.approves(self, line: DiaryLine) -> Bool { @approved.has(Approval.of(line)) }

// Answers that a line is right as it stands.
pub fn Call.approve(edit self, line: DiaryLine) {
  claim @approves(line)

  // It answers no other line, even one with the same words.
  claim every other: DiaryLine {
    other.number == line.number or @approves(other) == (old self).approves(other)
  }

  // The bills come from the diary, the terms and the marks, so they can't change.
  claim identical(self, Call { ..old self, approved: @approved })

  if not @approves(line) { @approved.push(Approval.of(line)) }
}

pub fn Call.withdraw(edit self, approval: Approval) { @approved.retain(other => other != approval) }

// A typed time stays as it was typed, and its reading is no longer or shorter unless it's in doubt.
spec fn keeps_typed_time(was: Reading, now: Reading) -> Bool {
  end = was.end else return not was.start.is_typed or now.start == was.start
  if not was.start.is_typed and not end.is_typed { return true }
  now.end is some(new_end)
    and (not was.start.is_typed or now.start == was.start)
    and (not end.is_typed or new_end == end)
    and (now.is_in_doubt or new_end.at - now.start.at == end.at - was.start.at)
}

// Replaces the diary. A mark follows a phrase whose time or wording has been corrected, and an
// answer follows a line that hasn't changed.
pub fn Call.revise(edit self, text: Str) {
  claim @text == text and identical(@terms, old @terms) and @marks.size == (old @marks).size
  claim every index, mark in old @marks {
    revision.is_same_mark(mark, @marks[index], Draft.of((old self).diary()), Draft.of(@diary()))
  }

  claim every index, mark in old @marks {
    every party: Party {
      keeps_typed_time(mark.stated_by(party), @marks[index].stated_by(party))
    }
  }

  claim @approved.size <= (old @approved).size
  claim every kept in @approved { (old @approved).any(approval => approval.text == kept.text) }

  (before, after) = (@diary(), diary.read(text, @pasted_on))
  changes = Revision(Draft.of(before), Draft.of(after))
  @approved = approvals.follow(@approved, before.lines, after.lines)
  @marks = @marks.map(mark => changes.follow_mark(mark))
  @text = text
}
