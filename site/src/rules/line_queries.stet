// Which lines of the diary may mean something that the bill has missed.
import ../reading/diary_lines { DiaryLine, Mention }
import ../reading/events
import ../reading/words/troubles
import ./marks { Mark, Party, Reading }

pub table Worry   | explanation: Str {
  passed_by       | "names bad weather, a breakdown or a strike that no stoppage accounts for"
  missed_period   | "names bad weather, a breakdown or a strike, and has a period that's neither suggested nor marked"
  hides_day       | "names a day but isn't read as a heading, so the times under it aren't put on that day"
  passes_over_day | "names a day that none of its times has been put on"
  slip            | "has a period that takes no time, or runs past midnight for over twelve hours"
}

// Every event that has been found in the diary, whatever became of it, or that either party has
// marked.
pub fn known_events(marks: [Mark], found: [Reading]) -> List<Reading> {
  marks.flat_map(mark => Party.all.map(party => mark.stated_by(party))) + found
}

pub fn worries(line: DiaryLine, known: [Reading]) -> List<Worry> {
  Worry.all.filter(worry => match worry {
    :passed_by => is_passed_by(line, known)
    :missed_period => misses_period(line, known) and not is_passed_by(line, known)
    :hides_day => line.hides_day
    :passes_over_day => line.passes_over_day
    :slip => line.has_slip
  })
}

fn is_passed_by(line: DiaryLine, known: [Reading]) -> Bool {
  line.mentions.any(mention => not known.any(stoppage => covers(stoppage, mention)))
    and not line.phrases.map(events.anchor).any(anchor => {
      known.any(event => {
        event.label.is_stoppage() and (event.start == anchor or event.end == anchor)
      })
    })
}

fn misses_period(line: DiaryLine, known: [Reading]) -> Bool {
  line.troubled_periods.any(period => {
    not known.any(
      event => event.start == period.start or period.end is some(end) and event.end == end
    )
  })
}

// A stoppage with no end covers no time, and nothing covers a line that has none.
fn covers(stoppage: Reading, mention: Mention) -> Bool {
  troubles.behind(stoppage.label) == mention.trouble
    and mention.at is some(at)
    and stoppage.end is some(end)
    and stoppage.start.at <= at <= end.at
}
