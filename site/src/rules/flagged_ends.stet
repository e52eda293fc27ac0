// The ends of marks that may be on the wrong day, for the statement to own up to.
import ../reading/events
import ../reading/phrase { DayFlag, Phrase }
import ./marks { Anchor, Mark, Party, Side }

pub data FlaggedEnd { mark: Mark, side: Side, anchor: Anchor, flag: DayFlag }

// An end that the parties share is given once.
pub fn find(marks: [Mark], phrases: [Phrase]) -> List<FlaggedEnd> {
  flagged = phrases.filter_map(phrase => (events.anchor(phrase), try phrase.day_flag))

  var ends = List<FlaggedEnd>()
  for mark in marks {
    for side in Side.all {
      for party in Party.all {
        reading = mark.stated_by(party)
        anchor = if side == :start { reading.start } else { reading.end else continue }
        (_, flag) = flagged.first_where(((place, _)) => place == anchor) else continue
        end = FlaggedEnd { mark, side, anchor, flag }
        if ends.last() != end { ends.push(end) }
      }
    }
  }

  ends
}
