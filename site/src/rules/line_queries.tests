// Lines that hold up the total, from the pasted text to the question.
import ../explain
import ../reading/events
import ../reading/lists { call_with }
import ../wording
import ./account { Account }
import ./call { Call }

pub fn account_of(call: Call) -> Account {
  Account(call, call.diary(), events.find(call.diary().phrases))
}

pub fn mark_all(take call: Call) -> Call {
  for event in account_of(call).suggestions { _ = call.add_mark(event) }
  call
}

pub fn marked(lines: Str) -> Call { mark_all(call_with(lines)) }

// The owners' bill, and then what each query quotes.
pub fn outcome(call: Call) -> List<Text> {
  account = account_of(call)
  figures = account.figures else panic("it has terms and laytime")
  expect account.is_final == account.queries.is_empty()
  [wording.amount(figures.owners.bill)] + account.queries.map(query => {
    "{(explain.question(query).cut_text("“").1 else "").cut_text("”").0}"
  })
}

test "rain that deducts nothing is queried" {
  line = each("Rain all day", "1400 Heavy rain over the berth", "1100 Rain stopped")
  expect outcome(marked(line)) == ["3,600.00", line]
}

test "a start whose time can't be read is queried with its end, until it's corrected" {
  var call = marked("930 Rain started\n1100 Rain stopped")
  expect outcome(call) == ["3,600.00", "930 Rain started", "1100 Rain stopped"]
  call.revise(call.text.replace("930", "0930"))
  expect outcome(mark_all(call)) == ["2,700.00"]
}

test "rain within a shower, no rain and a forecast aren't queried" {
  lines = """
    1000-1200 Rain
    1100 Heavy rain over the berth
    1300 No rain
    1400 Rain forecast for tonight
    """
  expect outcome(marked(lines)) == ["2,400.00"]
}
