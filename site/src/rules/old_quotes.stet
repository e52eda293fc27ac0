// The diary reader's first edition gave other words to some phrases on lines with periods. Marks
// that were saved then still quote those words.
import ../reading/diary { Diary, Phrase }
import ../reading/tokens { Line }
import ./marks { Anchor, Side }

// The same time, with the words that its phrase has now. An anchor that has no phrase is left
// alone.
pub fn renew(anchor: Anchor, side: Side, text: Str, read: Diary) -> Anchor {
  claim result.at == anchor.at and result.is_typed == anchor.is_typed

  at_its_time = read.phrases.filter(phrase => phrase.at == anchor.at)
  if anchor.is_typed or at_its_time.any(phrase => phrase.words == anchor.words) { return anchor }

  // One period may end just as another begins.
  heirs = at_its_time.filter(phrase => could_have_read(phrase, anchor.words, text, read))
  heir = heirs.min_by(phrase => (phrase.edge == :until) != (side == :end)) else return anchor
  Anchor { ..anchor, words: heir.words }
}

// The old words were a piece of the phrase's own line, or else the untimed line after it.
fn could_have_read(phrase: Phrase, words: Str, text: Str, read: Diary) -> Bool {
  neighbours = read.phrases.filter(other => other.line_number == phrase.line_number)
  line = Line(text.lines()[phrase.line_number - 1])
  neighbours.any(other => other.edge == :from)
    and (line.quote(0, line.tokens.size).contains(words)
      or neighbours.any(other => other.notes.any(note => note == words)))
}
