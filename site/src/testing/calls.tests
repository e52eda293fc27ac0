// Builds a call from a diary, and works out what follows from it, as the page would.
import time { Date }
import ../explain
import ../reading/events
import ../rules/account { Account, Figures }
import ../rules/call { Call }
import ../rules/marks { Reading }
import ../rules/terms { Terms }
import ../wording

pub const today = Date { year: 2027, month: 1, day: 8 }

// Nothing is marked.
pub fn call_of(text: Str, terms: Terms = Terms {}) -> Call {
  Call { vessel: "MV Merlion", port: "", text, pasted_on: today, terms }
}

pub fn suggestions_for(call: Call) -> List<Reading> {
  call.suggestions(events.find(call.diary().phrases))
}

pub fn mark_all(take call: Call) -> Call {
  for event in suggestions_for(call) { _ = call.add_mark(event) }
  call
}

// Answers that each queried line is right as it stands.
pub fn approving(take call: Call) -> Call {
  for query in account_of(call).queries {
    if query is :unclear_line(line, _) { call.approve(line) }
  }

  call
}

pub fn account_of(call: Call) -> Account {
  diary = call.diary()
  Account(call, diary, events.find(diary.phrases))
}

pub fn figures_for(call: Call) -> Figures {
  account_of(call).figures else panic("it has terms and laytime")
}

// The owners' bill in cents, or none if there's a query.
pub fn bill_if_final(call: Call) -> Int? {
  account = account_of(call)
  if account.is_final { account.figures?.owners.bill } else { none }
}

// The bill in cents, which has to be final and the same for both parties.
pub fn final_bill(call: Call) -> Int {
  figures = figures_for(call)
  expect account_of(call).is_final and figures.gap() == 0
  figures.owners.bill
}

// The owners' bill, and then what each query quotes.
pub fn outcome(call: Call) -> List<Text> {
  account = account_of(call)
  figures = account.figures else panic("it has terms and laytime")
  expect account.is_final == account.queries.is_empty()
  [wording.amount(figures.owners.bill)] + account.queries.map(query => {
    "{(explain.question(query).cut_text("“").1 else "").cut_text("”").0}"
  })
}
