import json
import ../testing/calls { account_of, figures_for, final_bill }
import ../testing/dates { holiday_on, january }
import ../testing/weekend_call { call_under, unbroken_diary, weekend_terms }
import ./calendar { Calendar }
import ./marks { Side }
import ./terms { Clause }

const work = 2

fn unbroken_call() -> Call {
  call_under(Terms { ..weekend_terms, used_rate: 100 }, unbroken_diary)
}

fn confirmed_call() -> Call {
  var call = unbroken_call()
  call.change_mark(work, mark => mark.confirm_used_time())
  call
}

fn move_work(edit call: Call, party: Party, side: Side, at: Minute) {
  call.change_mark(work, mark => mark.move(party, side, Anchor {
    at,
    words: "Agent",
    is_typed: true,
  }))
}

fn assumed_days(call: Call) -> List<Minute> {
  account_of(call).queries.map(query => {
    :unconfirmed(_, :whole_day(day)) = query else panic("nothing else is wrong")
    day
  })
}

test "work that spans a Sunday is queried only while the used rate is above Holiday's" {
  expect final_bill(call_under(weekend_terms, unbroken_diary)) == 7800_00
  var call = unbroken_call()
  expect assumed_days(call) == [january(10, 0)] and figures_for(call).owners.bill == 34_200_00
  expect final_bill(confirmed_call()) == 34_200_00
  call.terms.clauses[:holiday] = Clause { rate: 100 }
  expect account_of(call).is_final
}

test "ending the work on Saturday answers the query too" {
  var call = unbroken_call()
  move_work(edit call, :owners, :end, january(9, 12))
  expect final_bill(call) == 7800_00
}

test "the work has to cover the day from midnight to midnight" {
  var call = unbroken_call()
  if each(false, true) {
    call.terms.calendar = Calendar { holidays: [holiday_on(10)] }
  }

  (late, early) = (each(0, 1), each(0, 1))
  move_work(edit call, :owners, :start, january(10, 0) + late)
  move_work(edit call, :owners, :end, january(11, 0) - early)
  expect account_of(call).is_final == (late + early > 0)
}

test "one party's reading is enough for a query, until it's given up" {
  var call = unbroken_call()
  claimant = each(Party.owners, Party.charterers)
  call.change_mark(work, mark => {
    mark.dispute(weekend_terms)
    mark.relabel(claimant.other(), :waiting)
  })

  expect assumed_days(call).size == 1
  call.concede(work, claimant)
  expect final_bill(call) == 7800_00
}

test "a confirmation lapses for good if either party's times change" {
  var call = confirmed_call()
  if each(false, true) { call.change_mark(work, mark => mark.dispute(weekend_terms)) }
  party = each(Party.owners, Party.charterers)
  (side, at) = each((Side.start, january(8, 14)), (Side.end, january(12, 18)))
  move_work(edit call, party, side, at)
  expect account_of(call).is_final
  move_work(edit call, party, side, at + 1)
  move_work(edit call, party, side, at)
  expect assumed_days(call).size == 1
}

test "it outlasts an edit to its phrase's words, but not to its time" {
  var call = confirmed_call()
  call.revise(call.text.replace("Commenced loading", "Commenced loading coal"))
  expect account_of(call).is_final
  call.revise(call.text.replace("1400", "1430"))
  expect assumed_days(call).size == 1
}

test "a confirmation is saved under the name that older calls have" {
  saved = json.encode(confirmed_call())
  expect saved.count(`"is_work_confirmed":true`) == 1
  expect json.try_decode<Call>(saved) == confirmed_call()
}
