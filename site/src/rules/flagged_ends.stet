// The ends of marks that may be on the wrong day, for the statement to own up to.
import ../reading/diary { Doubt, Phrase }
import ../reading/events
import ./marks { Anchor, Mark, Party, Side }

pub data FlaggedEnd { mark: Mark, side: Side, anchor: Anchor, doubt: Doubt }

// An end that the parties share is given once.
pub fn find(marks: [Mark], phrases: [Phrase]) -> List<FlaggedEnd> {
  // A doubt is about a whole line, though only its first phrase has it.
  doubts = Map.of(phrases.filter_map(phrase => (phrase.line_number, try phrase.doubt)), it => it)
  flagged =
    phrases.filter_map(phrase => (events.anchor(phrase), try doubts.get(phrase.line_number)))

  var ends = List<FlaggedEnd>()
  for mark in marks {
    for side in Side.all {
      for party in Party.all {
        reading = mark.stated_by(party)
        anchor = if side == :start { reading.start } else { reading.end else continue }
        (_, doubt) = flagged.first_where(((place, _)) => place == anchor) else continue
        end = FlaggedEnd { mark, side, anchor, doubt }
        if ends.last() != end { ends.push(end) }
      }
    }
  }

  ends
}
