import ../reading/events
import ../testing/calls { account_of, call_of, mark_all }
import ../testing/dates { holiday_on }
import ./calendar { Calendar }
import ./marks { Anchor }
import ./terms { Terms }

const wet_day =
  "4 Jan\n0100 NOR tendered\n0200 Rain started\n0300 Rain stopped\n0900 Completed loading"

fn unmarked(text: Str) -> Call { call_of(text, Terms { hours: 4, demurrage: 2400 }) }

test "a call whose events all have ends is final, even with a dispute open" {
  var call = mark_all(unmarked(wet_day))
  call.change_mark(2, mark => mark.dispute(Terms {}))
  account = account_of(call)
  figures = account.figures else panic("it has terms and laytime")
  expect account.is_final and figures.owners.bill == 400_00 and figures.gap() == 100_00
}

test "a call needs its terms and its laytime" {
  account = account_of(Call { ..unmarked(wet_day), terms: Terms {} })
  expect account.queries == [:no_terms, :no_laytime] and account.figures is none
}

test "an event without an end is queried until it's given one" {
  var call = mark_all(unmarked(wet_day.replace("0300 Rain stopped\n", "")))
  expect account_of(call).queries is [:flawed(_, _, :no_end)]
  start = call.marks[1].starts_at()
  call.change_mark(2, mark => mark.move(:owners, :end, Anchor {
    at: start - 1,
    words: "",
    is_typed: true,
  }))

  expect account_of(call).queries is [:flawed(_, _, :ends_before_start)]
  call.change_mark(2, mark => mark.move(:owners, :end, Anchor {
    at: start + 1,
    words: "",
    is_typed: true,
  }))

  expect account_of(call).is_final
}

test "removing the mark doesn't hide an event without an end" {
  var call = mark_all(unmarked(wet_day.replace("0300 Rain stopped\n", "")))
  call.remove_mark(2)
  expect account_of(call).queries is [:unmarked_without_end(_)]
}

test "a phrase that's deleted from the diary, or a line with no date, is queried" {
  var call = mark_all(unmarked(wet_day))
  call.revise(wet_day.replace("0300 Rain stopped\n", ""))
  expect account_of(call).queries is [:flawed(_, _, :lost_phrase(:end))]
  call.revise("0030 Arrived\n" + wet_day)
  expect account_of(call).queries == [:undated_lines]
}

test "laytime without an end runs, provisionally, to the diary's last entry" {
  account = account_of(mark_all(unmarked(wet_day.replace("Completed loading", "Pilot on board"))))
  expect account.queries is [:flawed(_, _, :no_end)] and account.figures?.owners.bill == 300_00
}

test "disputes are in order of time, whichever was marked first" {
  var call = mark_all(unmarked(wet_day))
  call.marks.reverse()
  for id in [1, 2] { call.change_mark(id, mark => mark.dispute(Terms {})) }
  figures = account_of(call).figures else panic("it has terms and laytime")
  expect figures.issues.map(issue => issue.mark.id) == [1, 2]
}

table Entry | text: Str {
  notice    | "NOR tendered"
  started   | "Rain started"
  stopped   | "Rain stopped"
  both      | "Rain started, crane 2 failed"
  repaired  | "Crane 2 repaired"
  completed | "Completed loading"
  resumed   | "Resumed loading"
  holiday   | "Holiday began"
}

type Entries = List<Entry> where 1 <= it.size <= 6
type Small = Int where 0 <= it < 6

type Deed =
  | mark_all
  | pair(start: Small, end: Small?)
  | dispute(mark: Small)
  | settle(mark: Small, winner: Party)
  | move(mark: Small, party: Party, side: marks.Side, phrase: Small)
  | edit_diary(entries: Entries, is_dated: Bool)
  | clear_terms
  | count_used_holiday

fn diary_of(entries: [Entry], is_dated: Bool) -> Text {
  var text = if is_dated { "4 Jan" } else { "0030 Arrived\n4 Jan" }
  for index, entry in entries { text.add("\n0{index + 1}00 {entry.text}") }
  text
}

fn perform(edit call: Call, deed: Deed) {
  anchors = call.diary().phrases.map(events.anchor)
  match deed {
    :mark_all => call = mark_all(call)
    :pair(start, end) => _ = call.add_mark(Reading {
      label: :rain,
      start: anchors[start % anchors.size],
      end: end.map(last => anchors[last % anchors.size]),
    })
    :dispute(id) => call.change_mark(id, mark => mark.dispute(Terms {}))
    :settle(id, winner) => call.concede(id, winner.other())
    :move(id, party, side, phrase) =>
      call.change_mark(id, mark => mark.move(party, side, anchors[phrase % anchors.size]))
    :edit_diary(entries, is_dated) => call.revise(diary_of(entries, is_dated))
    :clear_terms => call.terms = Terms {}
    :count_used_holiday => {
      call.terms.calendar = Calendar { holidays: [holiday_on(4)] }
      call.terms.used_rate = 100
    }
  }
}

// Does what a query's button leads to.
fn answer(edit call: Call, query: Query, is_event: Bool) {
  first = events.anchor(call.diary().phrases[0])
  late = Anchor { at: first.at + 600, words: "Agent", is_typed: true }
  match query {
    :no_terms => call.terms = Terms { hours: 4, demurrage: 2400 }
    :undated_lines => call.revise("4 Jan\n{call.text}")
    :unclear_line(line, _) => call.approve(line)
    :no_laytime => _ = call.add_mark(Reading { label: :laytime, start: first, end: late })
    :flawed(flawed, party, :lost_phrase(:start)) =>
      call.change_mark(flawed.id, mark => mark.move(party, :start, first))
    :flawed(flawed, party, :in_doubt) =>
      call.change_mark(flawed.id, mark => mark.clear_doubt(party))
    :flawed(flawed, party, _) => call.change_mark(flawed.id, mark => mark.move(party, :end, late))
    :unconfirmed(queried, _) => call.change_mark(queried.id, mark => mark.confirm_used_time())
    :unmarked_without_end(event) => if is_event {
      _ = call.add_mark(event)
    } else {
      call.dismiss(event)
    }
  }
}

test "whatever has been done to a call, answering its queries makes it final" (
  entries: Entries,
  deeds: List<Deed>,
  is_event: Bool,
) {
  var call = unmarked(diary_of(entries, true))
  for deed in deeds { perform(edit call, deed) }

  // A query takes at most four answers, which are two ends for each party. Once work has its
  // ends, any mark may have to be confirmed.
  for _ in 0..4 * account_of(call).queries.size + call.marks.size {
    answer(edit call, account_of(call).queries.first() else break, is_event)
  }

  expect account_of(call).is_final
}

test "cargo work that's marked from the start of a shower leaves the query about its end" {
  var call = unmarked(wet_day.replace("Rain stopped", "Master ashore"))
  [laytime, rain] = account_of(call).suggestions else panic("it has a notice and a shower")
  _ = call.add_mark(laytime)
  ashore = events.anchor(call.diary().phrases[2])
  _ = call.add_mark(Reading { label: :work, start: rain.start, end: ashore })
  expect account_of(call).queries == [:unmarked_without_end(rain)]
  expect account_of(call).figures?.owners.bill == 400_00
  call.change_mark(2, mark => mark.relabel(:owners, each(:rain, :other)))
  expect account_of(call).is_final and account_of(call).figures?.owners.bill == 300_00
}
