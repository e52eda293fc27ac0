// Finds the periods on a line that names bad weather, a breakdown or a strike. Any of them may have
// been lost to that, whichever has the words that say so.
import ../rules/marks { Anchor }
import ./events
import ./phrase { Phrase }
import ./words/denials
import ./words/topics
import ./words/troubles

pub data Period { start: Anchor, end: Anchor? }

// `phrases` are those of one line.
pub fn find(phrases: [Phrase], has_mentions: Bool) -> List<Period> {
  if not has_mentions and not phrases.any(is_put_down_to_trouble) { return [] }
  var found = List<Period>()
  for index, start in phrases {
    if start.edge.pairs_with_next {
      found.push(Period { start: events.anchor(start), end: events.anchor(phrases[index + 1]) })
    } else if start.edge == :onward and topics.of_period(start.words) is none {
      // One with no end that names its event is suggested, or else is part of one that is.
      found.push(Period { start: events.anchor(start), end: none })
    }
  }

  found
}

// Neither "Rain, more forecast" nor the remark in "Stopped 1000-1130, 1400-1500 (rain)" gives its
// line a mention.
fn is_put_down_to_trouble(phrase: Phrase) -> Bool {
  if phrase.edge == :alone { return false }
  topics.of_period(phrase.words) is some(label) and troubles.behind(label) is not none
    or phrase.notes.any(note => not troubles.named_in(note).is_empty())
      and denials.says_halted(phrase.words)
}
