import ../testing/calls { account_of, bill_if_final, call_of, mark_all }
import ../wording
import ./call { Call }
import ./terms { Terms }

fn diary_of(lines: Str) -> Text {
  "4 Jan 2027\n0600 NOR tendered\n{lines}\n5 Jan 2027\n1200 Completed loading"
}

fn unmarked(lines: Str) -> Call {
  call_of(diary_of(lines), Terms { hours: 24, demurrage: 14_400 })
}

// Pairs the first two phrases after the notice by hand, edits the diary, and marks whatever else is
// suggested. It gives the period of that first mark, and says if it's queried.
fn after_edit(before: Str, after: Str) -> Text {
  var call = unmarked(before)
  anchors = call.diary().phrases.map(events.anchor)
  _ = call.add_mark(Reading { label: :rain, start: anchors[1], end: anchors[2] })
  call.revise(diary_of(after))
  call = mark_all(call)
  reading = call.marks[0].reading(:owners)
  end = reading.end else panic("an edit takes no end away")
  is_queried = account_of(call).queries.any(query => query is :flawed(mark, _, _) and mark.id == 1)
  period = "{wording.time_of_day(reading.start.at)}-{wording.time_of_day(end.at)}"
  if is_queried { "{period} queried" } else { period }
}

const shower = "1000 Rain started\n1100 Rain stopped"

test "rain whose end is deleted doesn't take the end of a shower that's added in the same edit" {
  var call = mark_all(unmarked(shower))
  call.revise(diary_of("1000 Rain started\n5 Jan 2027\n0200 Rain started\n0300 Rain stopped"))
  account = account_of(call)
  expect account.queries is [:flawed(_, _, :lost_phrase(:end))]
  expect account.figures?.owners.bill == 3000_00
  expect account.suggestions.map(event => wording.moment(event.start.at)) == ["Tue 5 Jan 02:00"]
}

test "nor does a mark stretch over another event in any other way" {
  (before, after) = each(
    (shower, "1000 Rain started\n1400 Heavy rain began\n1500 Rain stopped"),
    (shower, "1000 Rain started\n1400 Heavy rain over the berth\n1500 Rain stopped"),
    (shower, "1000 Pilot on board\n1100 Heavy rain began\n1200 Rain stopped"),
    (shower, "0700 Rain started\n0800 Rain ceased\n1100 Rain stopped"),
    ("{shower}\n1400 Rain started", "1000 Rain started\n1400 Rain started\n1500 Rain stopped"),
    ("1000 Rain\n1100 Hatches opened", "1000 Rain\n1400 Rain\n1500 Hatches opened"),
    ("1000 Rain\n1100 Hatches opened", "0700 Rain\n0800 Hatches opened\n1100 Hatches opened"),
    ("1000 Fog set in\n1100 Fog lifted", "1000 Fog set in\n1400 Dense fog\n1500 Fog lifted"),
  )
  expect after_edit(before, after) == "10:00-11:00 queried"
}

test "a new phrase at the same time doesn't stand in for an end that has gone" {
  after = each(
    "1000 Rain started\n1100 Pilot on board",
    "1000 Rain started\n1100 Rain started",
    "1000 Crane failed\n1100 Rain stopped",
  )
  expect after_edit(shower, after) == "10:00-11:00 queried"
}

test "a correction is followed past other entries, and beside other changes" {
  (before, after) = each(
    (shower, "1000 Rain started\n1200 Pilot on board\n1300 Rain stopped"),
    (shower, "1000 Rain began\n1300 Rain stopped\n1400-1500 Rain"),
    ("{shower}\n1200 Crane failed", "1000 Rain started\n1200 Crane failed\n1300 Rain stopped"),
    ("1000-1100 Rain", "1000-1300 Rain"),
    ("1000 Rain\n1100 Hatches opened", "1000 Rain\n1300 Hatches opened"),
    ("1000 Fog set in\n1100 Fog lifted", "1000 Fog set in\n1200 Pilot in\n1300 Fog lifted"),
  )
  expect after_edit(before, after) == "10:00-13:00"
}

test "a mark whose phrases are both still there keeps them, and is queried if it has lost its end" {
  expect after_edit(shower, "1000 Rain started\n1030 Rain started\n1100 Rain stopped")
    == "10:00-11:00 queried"
  expect after_edit(shower, "1000 Rain started\n1030 Crane failed\n1100 Rain stopped")
    == "10:00-11:00"
}

test "a mark that the edited diary no longer bears out is queried, though it has both its phrases" {
  (before, after) = each(
    ("1000-1100 Rain\n1100-1200 Rain", "1000-1030 Rain\n1100-1200 Rain"),
    ("1000-1100 Rain\n1100-1200 Rain", "Rain 1000-\n1100-1200 Rain"),
    ("1000-1100 Rain", "0900-1000 Rain\n1100-1200 Rain"),
    ("1000-1100 Fog\n1100-1200 Fog", "1000-1030 Fog\n1100-1200 Fog"),
    ("1000-1100 Rain", "1000-1100 Shore conveyor breakdown"),
    ("1000 Fog set in\n1100 Fog lifted", "1000 Pilot on board\n1100 Pilot left"),
    (shower, "1000 Rain started\n1010 Rain stopped\n1050 Rain started\n1100 Rain stopped"),
    ("1000 Rain\n1100 Hatches opened", "1000 Rain\n1010 Rain stopped\n1100 Hatches opened"),
  )
  expect after_edit(before, after) == "10:00-11:00 queried"
}

table Line | words: Str {
  blank    | ""
  started  | "Rain started"
  began    | "Heavy rain began"
  stopped  | "Rain stopped"
  ceased   | "Rain ceased"
  other    | "Pilot on board"
}

// Each item is an hour of the diary, as it is before the edit and, if that changes it, after.
type Hourly = List<(Line, Line?)> where it.size <= 8

fn written(lines: [Line]) -> Text {
  var text = ""
  for index, line in lines {
    if line != :blank { text.add("{10 + index}00 {line.words}\n") }
  }

  text
}

fn starts_within(call: Call, reading: Reading) -> Int {
  call.diary().phrases.count(phrase => {
    reading.start.at < phrase.at < (reading.end?.at else 0)
      and phrase.words is "Rain started" | "Heavy rain began"
  })
}

test "no edit moves a mark onto rain that has no end, or over another shower's start" (
  hours: Hourly,
) {
  var before = unmarked(written(hours.map(hour => hour.0)))
  for event in account_of(before).suggestions {
    if event.end is not none { _ = before.add_mark(event) }
  }

  var after = copy before
  after.revise(diary_of(written(hours.map(hour => hour.1 else hour.0))))
  endless = events.find(after.diary().phrases).filter(event => event.end is none)
  for index, mark in after.marks {
    (was, now) = (before.marks[index].reading(:owners), mark.reading(:owners))
    if (now.start, now.end) != (was.start, was.end) {
      expect endless.all(event => event.start != now.start)
    }

    if (now.start.at, now.end?.at) != (was.start.at, was.end?.at) {
      expect starts_within(after, now) <= starts_within(before, was)
    }
  }
}

table Stoppage | period: Str        | start: Str              | end: Str {
  rain         | "Rain"             | "Rain started"          | "Rain stopped"
  shower       | "Heavy shower"     | "Heavy shower began"    | "Shower ceased"
  conveyor     | "Conveyor tripped" | "Shore conveyor failed" | "Shore conveyor repaired"
}

// So few hours that entries often touch. One may be a period, or two lines of its own.
type Hour = Int where 10 <= it <= 13
data Entry { kind: Stoppage, from: Hour, hours: Int where 1 <= it <= 3, is_period: Bool }
type Fate = kept | added | deleted | reworded(Stoppage) | moved(Hour) | lengthened
type Edit = List<(Entry, Fate)> where 2 <= it.size <= 4

fn Entry.text(self) -> Text {
  (from, to) = ("{@from}00", "{@from + @hours}00")
  if @is_period { return "{from}-{to} {@kind.period}" }
  "{from} {@kind.start}\n{to} {@kind.end}"
}

fn Entry.edited(self, fate: Fate) -> Entry? {
  match fate {
    :kept | :added => self
    :deleted => none
    :reworded(kind) => Entry { ..self, kind }
    :moved(from) => Entry { ..self, from }
    :lengthened => Entry { ..self, hours: @hours % 3 + 1 }
  }
}

test "an edited call that's final has the bill that its diary would have if it were pasted afresh" (
  entries: Edit,
) {
  before = entries.filter(((_, fate)) => fate != :added).map(((entry, _)) => entry.text())
  after = entries.filter_map(((entry, fate)) => entry.edited(fate)).map(entry => entry.text())
  var call = mark_all(unmarked(before.join("\n")))
  call.revise(diary_of(after.join("\n")))
  if bill_if_final(mark_all(call)) is some(bill) {
    expect bill_if_final(mark_all(unmarked(after.join("\n")))) == bill
  }
}
