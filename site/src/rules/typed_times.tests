// Marks that have a typed time, when the diary's dates are corrected.
import ../explain
import ../testing/calls { account_of, outcome }
import ../testing/dates { january }
import ../testing/usual_call { diary_with, pasted, usual_diary }
import ./call { Call }
import ./clock { Minute }
import ./marks { Anchor, Party, Side }
import ./terms { Terms }

const laytime = 1
const rain = 3

fn type_time(edit call: Call, id: Int, party: Party, side: Side, at: Minute) {
  call.change_mark(id, mark => mark.move(party, side, Anchor {
    at,
    words: "Agent",
    is_typed: true,
  }))
}

fn doubted(call: Call) -> List<(Int, Party)> {
  account_of(call).queries.map(query => {
    :flawed(mark, party, :in_doubt) = query else panic("nothing else is wrong")
    (mark.id, party)
  })
}

test "rain that has a typed end is queried when its start is moved to another day" {
  right = diary_with("1000 Rain commenced")
  var call = pasted(right.replace("5 Jan", "6 Jan").replace("4 Jan", "5 Jan"))
  type_time(edit call, rain, :owners, :end, january(5, 12))
  expect outcome(call) == ["6,000.00"]
  call.revise(right)
  expect doubted(call) == [(rain, :owners)] and outcome(call)[0] == "−4,200.00"
  type_time(edit call, rain, :owners, :end, january(4, 12))
  expect outcome(call) == ["6,000.00"]
}

// Its headings are a day early.
fn disputed_laytime() -> Call {
  var call = pasted(usual_diary.replace("4 Jan", "3 Jan").replace("5 Jan", "4 Jan"))
  call.change_mark(laytime, mark => mark.dispute(Terms {}))
  type_time(edit call, laytime, :charterers, :start, january(3, 7))
  call
}

test "so is laytime that has one party's typed start" {
  var call = disputed_laytime()
  expect outcome(call) == ["7,200.00"] and account_of(call).figures?.charterers.bill == 6600_00
  call.revise(usual_diary)
  expect doubted(call) == [(laytime, :charterers)]
  expect account_of(call).figures?.charterers.bill == 21_000_00
}

test "even if that party has conceded, since its reading can be taken up again" {
  var call = disputed_laytime()
  call.concede(laytime, :charterers)
  call.revise(usual_diary)
  expect account_of(call).queries.map(explain.question) == [
    "The diary has changed since Laytime, Sun 3 Jan 07:00 to Tue 5 Jan 18:00 was marked in the reading that the charterers conceded. Is that still right?",
  ]
  call.change_mark(laytime, mark => mark.clear_doubt(:charterers))
  expect outcome(call) == ["7,200.00"]
}

test "an edit that leaves the other end's time alone raises no doubt" {
  var call = pasted(diary_with("1000 Rain commenced"))
  type_time(edit call, rain, :owners, :end, january(4, 12))
  call.revise(diary_with(each("1000 Heavy rain began", "0900 Draft checked\n1000 Rain commenced")))
  expect outcome(call) == ["6,000.00"]
}
