import time { Date }
import ../reading/events
import ./marks { Anchor }
import ./terms { Terms }

const wet_day =
  "4 Jan\n0100 NOR tendered\n0200 Rain started\n0300 Rain stopped\n0900 Completed loading"

fn account_of(call: Call) -> Account {
  Account(call, call.diary(), events.find(call.diary().phrases))
}

fn unmarked(text: Str) -> Call {
  terms = Terms { hours: 4, demurrage: 2400 }
  Call { vessel: "", port: "", text, pasted_on: Date { year: 2027, month: 1, day: 8 }, terms }
}

fn marked(text: Str) -> Call {
  var call = unmarked(text)
  for event in account_of(call).suggestions { _ = call.add_mark(event) }
  call
}

test "a call whose events all have ends is final, even with a dispute open" {
  var call = marked(wet_day)
  call.change_mark(2, mark => mark.dispute(Terms {}))
  account = account_of(call)
  figures = account.figures else panic("it has terms and laytime")
  expect account.is_final and figures.owners.bill == 400_00 and figures.gap() == 100_00
}

test "a call needs its terms and its laytime" {
  account = account_of(Call { ..unmarked(wet_day), terms: Terms {} })
  expect account.queries == [:no_terms, :no_laytime] and account.figures is none
}

test "an event without an end is queried until it's given one" {
  var call = marked(wet_day.replace("0300 Rain stopped\n", ""))
  expect account_of(call).queries is [:flawed(_, _, :no_end)]
  start = call.marks[1].starts_at()
  call.change_mark(2, mark => mark.move(:owners, :end, Anchor {
    at: start - 1,
    words: "",
    is_typed: true,
  }))

  expect account_of(call).queries is [:flawed(_, _, :ends_before_start)]
  call.change_mark(2, mark => mark.move(:owners, :end, Anchor {
    at: start + 1,
    words: "",
    is_typed: true,
  }))

  expect account_of(call).is_final
}

test "removing the mark doesn't hide an event without an end" {
  var call = marked(wet_day.replace("0300 Rain stopped\n", ""))
  call.remove_mark(2)
  expect account_of(call).queries is [:unmarked_without_end(_)]
}

test "a phrase that's deleted from the diary, or a line with no date, is queried" {
  var call = marked(wet_day)
  call.revise(wet_day.replace("0300 Rain stopped\n", ""))
  expect account_of(call).queries is [:flawed(_, _, :lost_phrase(:end))]
  call.revise("0030 Arrived\n" + wet_day)
  expect account_of(call).queries == [:undated_lines]
}

test "laytime without an end runs, provisionally, to the diary's last entry" {
  account = account_of(marked(wet_day.replace("Completed loading", "Pilot on board")))
  expect account.queries is [:flawed(_, _, :no_end)] and account.figures?.owners.bill == 300_00
}

test "disputes are in order of time, whichever was marked first" {
  var call = marked(wet_day)
  call.marks.reverse()
  for id in [1, 2] { call.change_mark(id, mark => mark.dispute(Terms {})) }
  figures = account_of(call).figures else panic("it has terms and laytime")
  expect figures.issues.map(issue => issue.mark.id) == [1, 2]
}
