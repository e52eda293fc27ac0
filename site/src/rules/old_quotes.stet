// The diary reader's first edition gave other words to some phrases on lines with periods, and so
// did its second if a period had no end. Its third kept some times as part of the words. Marks that
// were saved then still quote those words.
import ../reading/diary { Diary }
import ../reading/phrase { Phrase }
import ../reading/tokens { Line }
import ./marks { Anchor, Dispute, Mark, Party, Position, Reading, Side }

// A call's diary, as text and as it's read today, and the edition whose words its marks quote.
pub data Source { text: Text, read: Diary, edition: Int }

// Whether two marks differ in nothing but the words that they quote.
pub fn is_alike(one: Mark, other: Mark) -> Bool {
  one.id == other.id
    and one.comments == other.comments
    and one.settled_for() == other.settled_for()
    and one.is_in_dispute() == other.is_in_dispute()
    and Party.all.all(party => {
      (mine, theirs) = (one.stated_by(party), other.stated_by(party))
      mine.label == theirs.label
        and mine.rate == theirs.rate
        and mine.start.at == theirs.start.at
        and mine.end?.at == theirs.end?.at
    })
}

pub fn renew_mark(mark: Mark, source: Source) -> Mark {
  claim is_alike(result, mark)

  position: Position = match mark.position {
    :agreed(reading) => :agreed(renew_reading(reading, source))
    :disputed(dispute) => :disputed(Dispute {
      ..dispute,
      owners: renew_reading(dispute.owners, source),
      charterers: renew_reading(dispute.charterers, source),
    })
  }

  Mark { ..mark, position }
}

fn renew_reading(reading: Reading, source: Source) -> Reading {
  Reading {
    ..reading,
    start: renew(reading.start, :start, source),
    end: reading.end.map(end => renew(end, :end, source)),
  }
}

// The same time, with the words that its phrase has now. An anchor that has no phrase is left
// alone.
pub fn renew(anchor: Anchor, side: Side, source: Source) -> Anchor {
  claim result.at == anchor.at and result.is_typed == anchor.is_typed

  at_its_time = source.read.phrases.filter(phrase => phrase.at == anchor.at)
  if anchor.is_typed or at_its_time.any(phrase => phrase.words == anchor.words) { return anchor }

  // One period may end just as another begins.
  heirs = at_its_time.filter(phrase => could_have_read(phrase, anchor.words, source))
  heir = heirs.min_by(phrase => phrase.edge.is_end != (side == :end)) else return anchor
  Anchor { ..anchor, words: heir.words }
}

// The old words were a piece of the phrase's own line, or else the untimed line after it.
fn could_have_read(phrase: Phrase, words: Str, source: Source) -> Bool {
  neighbours = source.read.phrases.filter(other => other.line_number == phrase.line_number)
  line = Line(source.text.lines()[phrase.line_number - 1])
  is_on_line = line.quote(0, line.tokens.size).contains(words)
  if is_on_line and words.contains(phrase.words) { return true }
  source.edition < 3
    and neighbours.any(other => other.edge.begins_period)
    and (source.edition < 2 or neighbours.any(other => other.edge is :onward | :alone))
    and (is_on_line or neighbours.any(other => other.notes.any(note => note == words)))
}
