// Keeps marks on their phrases when the diary is edited. A mark that stays behind has lost its
// phrase, and is queried, so that's what happens whenever it's unclear where it should go. One that
// has its phrases is queried too, if the diary now tells of its event differently, or if one end
// has moved and the other was typed.
import ../reading/diary { Diary }
import ../reading/events
import ../reading/words/topics
import ./marks { Anchor, Dispute, Mark, Party, Position, Reading }
import ./terms { Label }

// A diary before or after an edit: its phrases, its events and periods, and the events that have no
// end.
pub data Draft { anchors: List<Anchor>, events: List<Reading>, endless: List<Reading> }

pub fn Draft.of(read: Diary) -> Draft {
  claim result.anchors == read.phrases.map(phrase => Anchor { at: phrase.at, words: phrase.words })
  claim every event: Reading {
    result.endless.has(event) == (event.end is none and events.find(read.phrases).has(event))
  }

  claim every event in events.find(read.phrases) { result.events.has(event) }

  found = events.find(read.phrases)
  Draft {
    anchors: read.phrases.map(events.anchor),
    events: found + events.other_periods(read.phrases),
    endless: found.filter(event => event.end is none),
  }
}

// `gone` has the phrases that the edit took out, and `fresh` those that it put in.
pub type Revision {
  pub readonly before: Draft,
  pub readonly after: Draft,
  gone: List<Anchor>,
  fresh: List<Anchor>,
}
  claim every anchor in @gone {
    @before.anchors.has(anchor) and not @after.anchors.has(anchor)
  }
  claim every anchor in @fresh { @after.anchors.has(anchor) }

pub fn Revision.new(before: Draft, after: Draft) -> Revision {
  claim result.before == before and result.after == after

  gone = before.anchors.filter(anchor => not after.anchors.has(anchor))
  fresh = after.anchors.filter(anchor => not before.anchors.has(anchor))
  Revision { before, after, gone, fresh }
}

// An edit changes nothing of a mark but its ends, its doubt and its confirmation, and those only as
// the next rules allow.
pub spec fn is_same_mark(was: Mark, now: Mark, before: Draft, after: Draft) -> Bool {
  now.id == was.id
    and now.comments == was.comments
    and now.settled_for() == was.settled_for()
    and now.is_in_dispute() == was.is_in_dispute()
    and marks.lapses_rightly(was, now)
    and every party: Party {
      is_same_event(was.stated_by(party), now.stated_by(party), before, after)
        and is_doubted_rightly(was.stated_by(party), now.stated_by(party), before, after)
    }
}

// A reading that was just as the diary had it still is, or else it's in doubt. An edit that changes
// no event raises no doubt, and none is dropped unless the diary bears the reading out. One that
// has a typed time is in doubt if its other end has moved.
spec fn is_doubted_rightly(was: Reading, now: Reading, before: Draft, after: Draft) -> Bool {
  if was.has_typed_time() and (now.start.at != was.start.at or now.end?.at != was.end?.at) {
    return now.is_in_doubt
  }

  if is_event_of(now, after) { return not now.is_in_doubt }
  if was.is_in_doubt or was.end is not none and is_event_of(was, before) { return now.is_in_doubt }
  before != after or not now.is_in_doubt
}

spec fn is_event_of(reading: Reading, draft: Draft) -> Bool {
  any event in draft.events {
    (event.label, event.start, event.end) == (reading.label, reading.start, reading.end)
  }
}

// A reading that moves doesn't land on an event that has just lost its end, or come to span a
// second start or end like its own.
spec fn is_same_event(was: Reading, now: Reading, before: Draft, after: Draft) -> Bool {
  if Reading { ..now, is_in_doubt: was.is_in_doubt } == was { return true }
  if now.label != was.label
      or now.rate != was.rate
      or not is_same_phrase(was.start, now.start, before, after) {
    return false
  }

  (some(old_end), some(end)) = (was.end, now.end) else return was.end is none and now.end is none
  is_same_phrase(old_end, end, before, after)
    and (every event in after.endless {
      event.start != now.start
        or any other in before.endless { other.start == was.start and other.label == event.label }
    })
    and (now.start.at == was.start.at and end.at == old_end.at
      or every words in [now.start.words, end.words] {
        repeats(words, now.start.at, end.at, after)
          <= repeats(words, was.start.at, old_end.at, before)
      })
}

// An end only leaves a phrase that has gone, and only for one with its time or its words.
spec fn is_same_phrase(was: Anchor, now: Anchor, before: Draft, after: Draft) -> Bool {
  now == was
    or before.anchors.has(was)
      and not after.anchors.has(was)
      and after.anchors.has(now)
      and (now.at == was.at or now.words == was.words)
}

spec fn repeats(words: Text, from: Int, to: Int, draft: Draft) -> Int {
  draft.anchors.count(anchor => from < anchor.at < to and anchor.words == words)
}

pub fn Revision.follow_mark(self, mark: Mark) -> Mark {
  claim is_same_mark(mark, result, @before, @after)

  position: Position = match mark.position {
    :agreed(reading) => :agreed(@revise(reading))
    :disputed(dispute) => :disputed(Dispute {
      ..dispute,
      owners: @revise(dispute.owners),
      charterers: @revise(dispute.charterers),
    })
  }

  var followed = mark
  followed.set_position(position)
  followed
}

fn Revision.revise(self, reading: Reading) -> Reading {
  claim is_same_event(reading, result, @before, @after)
  claim is_doubted_rightly(reading, result, @before, @after)

  moved = @follow(reading)
  is_stretched = reading.has_typed_time() and moved.times() != reading.times()
  is_in_doubt = is_stretched
    or not @after.bears_out(moved) and (reading.is_in_doubt or @retells(reading, moved))
  Reading { ..moved, is_in_doubt }
}

// Whether the diary now says something else of a reading. One with no end is queried in any case.
fn Revision.retells(self, reading: Reading, moved: Reading) -> Bool {
  (was, now) = (reading.start.words, moved.start.words)
  reading.end is not none
    and (was != now and not topics.are_alike(was, now)
      or @before.tale(reading) != @after.tale(moved))
}

fn Draft.bears_out(self, reading: Reading) -> Bool {
  @events.any(event => {
    event.label == reading.label and event.start == reading.start and event.end == reading.end
  })
}

type Ending = with_it | elsewhere | untold

// The events that start on a reading's phrase, and whether each ends where the reading does.
fn Draft.tale(self, reading: Reading) -> List<(Label, Ending)> {
  @events.filter(event => event.start == reading.start).map(event => {
    ending: Ending = if event.end == reading.end {
      :with_it
    } else if event.end is none {
      :untold
    } else {
      :elsewhere
    }

    (event.label, ending)
  })
}

fn Revision.follow(self, reading: Reading) -> Reading {
  claim is_same_event(reading, result, @before, @after)
  claim if @before == @after { result == reading }

  moved = Reading {
    ..reading,
    start: @successor(reading.start) else reading.start,
    end: reading.end.map(end => @successor(end) else end),
  }

  if moved == reading or @hides_endless(reading, moved) or @takes_in_another(reading, moved) {
    return reading
  }

  moved
}

// A correction is only followed if there's no doubt which phrase became which.
fn Revision.successor(self, anchor: Anchor) -> Anchor? {
  claim if result is some(heir) { is_same_phrase(anchor, heir, @before, @after) }

  if not @gone.has(anchor) { return none }
  namesakes = @gone.filter(other => other.words == anchor.words)
  retimed = @fresh.filter(other => other.words == anchor.words)
  if retimed.size == namesakes.size { return retimed[try namesakes.find(anchor)] }
  if @reworded(anchor) is some(found) { return found }

  rest = namesakes.filter(other => @reworded(other) is none)
  if retimed.size == rest.size { retimed[try rest.find(anchor)] } else { none }
}

fn Revision.reworded(self, anchor: Anchor) -> Anchor? {
  [only] = @fresh.filter(other => other.at == anchor.at) else return none
  if @gone.count(other => other.at == anchor.at) == 1 { only } else { none }
}

// A mark answers for the event at its start. If that has no end, and had one before the edit, the
// clerk has never said when it finished.
fn Revision.hides_endless(self, reading: Reading, moved: Reading) -> Bool {
  moved.end is not none and @after.endless.any(event => {
    event.start == moved.start
      and not @before.endless.any(was => was.start == reading.start and was.label == event.label)
  })
}

// A mark that comes to span another shower's start or end has probably found the wrong phrase.
fn Revision.takes_in_another(self, reading: Reading, moved: Reading) -> Bool {
  if moved.times() == reading.times() { return false }
  (some(old_end), some(end)) = (reading.end, moved.end) else return false
  @after.anchors.any(anchor => {
    moved.start.at < anchor.at < end.at
      and @after.count(anchor.words, moved.start.at, end.at)
        > @before.count(anchor.words, reading.start.at, old_end.at)
      and (is_akin(anchor.words, reading) or is_akin(anchor.words, moved))
  })
}

fn is_akin(words: Str, reading: Reading) -> Bool {
  reading.start.words == words
    or reading.end?.words == words
    or topics.are_alike(reading.start.words, words)
}

// How many of the phrases between two times have these words.
fn Draft.count(self, words: Text, from: Int, to: Int) -> Int {
  claim result == repeats(words, from, to, self)

  @anchors.count(anchor => from < anchor.at < to and anchor.words == words)
}
