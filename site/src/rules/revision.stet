// Keeps marks on their phrases when the diary is edited. A mark that stays behind has lost its
// phrase, and is queried, so that's what happens whenever there's doubt.
import ../reading/cues
import ../reading/diary { Diary }
import ../reading/events
import ./marks { Anchor, Dispute, Mark, Position, Reading }

// A diary before or after an edit: its phrases, and the events in it that have no end.
pub data Draft { anchors: List<Anchor>, endless: List<Reading> }

pub fn Draft.of(read: Diary) -> Draft {
  Draft {
    anchors: read.phrases.map(events.anchor),
    endless: events.find(read.phrases).filter(event => event.end is none),
  }
}

// `gone` has the phrases that the edit took out, and `fresh` those that it put in.
pub type Revision { before: Draft, after: Draft, gone: List<Anchor>, fresh: List<Anchor> }

pub fn Revision.new(before: Draft, after: Draft) -> Revision {
  gone = before.anchors.filter(anchor => not after.anchors.has(anchor))
  fresh = after.anchors.filter(anchor => not before.anchors.has(anchor))
  Revision { before, after, gone, fresh }
}

pub fn Revision.follow_mark(self, mark: Mark) -> Mark {
  position: Position = match mark.position {
    :agreed(reading) => :agreed(@follow(reading))
    :disputed(dispute) => :disputed(Dispute {
      ..dispute,
      owners: @follow(dispute.owners),
      charterers: @follow(dispute.charterers),
    })
  }

  Mark { ..mark, position }
}

fn Revision.follow(self, reading: Reading) -> Reading {
  moved = Reading {
    ..reading,
    start: @successor(reading.start) else reading.start,
    end: reading.end.map(end => @successor(end) else end),
  }

  if moved == reading or @hides_endless(reading, moved) or @takes_in_another(reading, moved) {
    return reading
  }

  moved
}

// A correction is only followed if there's no doubt which phrase became which.
fn Revision.successor(self, anchor: Anchor) -> Anchor? {
  if not @gone.has(anchor) { return none }
  namesakes = @gone.filter(other => other.words == anchor.words)
  retimed = @fresh.filter(other => other.words == anchor.words)
  if retimed.size == namesakes.size { return retimed[try namesakes.find(anchor)] }
  if @reworded(anchor) is some(found) { return found }

  rest = namesakes.filter(other => @reworded(other) is none)
  if retimed.size == rest.size { retimed[try rest.find(anchor)] } else { none }
}

fn Revision.reworded(self, anchor: Anchor) -> Anchor? {
  [only] = @fresh.filter(other => other.at == anchor.at) else return none
  if @gone.count(other => other.at == anchor.at) == 1 { only } else { none }
}

// A mark answers for the event at its start. If that has no end, and had one before the edit, the
// clerk has never said when it finished.
fn Revision.hides_endless(self, reading: Reading, moved: Reading) -> Bool {
  moved.end is not none and @after.endless.any(event => {
    event.start == moved.start
      and not @before.endless.any(was => was.start == reading.start and was.label == event.label)
  })
}

// A mark that comes to span another shower's start or end has probably found the wrong phrase.
fn Revision.takes_in_another(self, reading: Reading, moved: Reading) -> Bool {
  if moved.start.at == reading.start.at and moved.end?.at == reading.end?.at { return false }
  (spanned, spans) = (words_within(reading, @before), words_within(moved, @after))
  spans.any(words => {
    spans.count(other => other == words) > spanned.count(other => other == words)
      and (is_akin(words, reading) or is_akin(words, moved))
  })
}

fn is_akin(words: Str, reading: Reading) -> Bool {
  cues.are_alike(reading.start.words, words) or reading.end?.words == words
}

fn words_within(reading: Reading, draft: Draft) -> List<Text> {
  end = reading.end else return []
  draft.anchors.filter(anchor => reading.start.at < anchor.at < end.at).map(anchor => anchor.words)
}
