// Lays out the diary as rows, with a rail down the margin from each mark's start to its end.
import ../reading/events
import ../reading/phrase { Phrase }
import ../rules/marks { Anchor, Mark, Party }
import ../wording

// `row` counts from 1, as a grid's rows do. A phrase that begins a day has a heading in the row
// above.
pub data Entry { key row: Int, phrase: Phrase, begins_day: Bool }

pub data Rail { mark: Mark, first_row: Int, last_row: Int, is_open: Bool, lane: Int = 0 }

pub fn entries(phrases: [Phrase]) -> List<Entry> {
  var rows = List<Entry>()
  for phrase in phrases {
    begins_day =
      rows.last() is not some(last) or wording.date_of(last.phrase.at) != wording.date_of(phrase.at)
    row = (rows.last()?.row else 0) + if begins_day { 2 } else { 1 }
    rows.push(Entry { row, phrase, begins_day })
  }

  rows
}

// The row of an anchor's phrase. One that has no phrase goes by its time.
pub fn row_of(rows: [Entry], anchor: Anchor) -> Int {
  if rows.first_where(entry => events.anchor(entry.phrase) == anchor) is some(entry) {
    return entry.row
  }

  rows.last_where(entry => entry.phrase.at <= anchor.at)?.row else 2
}

// Each rail takes the first lane that's free, and the longest go first so that they're outermost.
pub fn rails(rows: [Entry], marks: [Mark]) -> List<Rail> {
  var placed = List<Rail>()
  for rail in marks
      .map(mark => rail_of(rows, mark))
      .sorted_by(rail => rail.first_row - rail.last_row) {
    var lane = 0
    while placed.any(other => other.lane == lane and touch(other, rail)) { lane += 1 }
    placed.push(Rail { ..rail, lane })
  }

  placed
}

fn rail_of(rows: [Entry], mark: Mark) -> Rail {
  var touched = List<Int>()
  for party in Party.all {
    reading = mark.reading(party)
    touched.push(row_of(rows, reading.start))
    if reading.end is some(end) { touched.push(row_of(rows, end)) }
  }

  is_open = Party.all.any(party => mark.reading(party).end is none)
  Rail { mark, first_row: touched.min() else 2, last_row: touched.max() else 2, is_open }
}

fn touch(one: Rail, other: Rail) -> Bool {
  one.first_row <= other.last_row and other.first_row <= one.last_row
}
