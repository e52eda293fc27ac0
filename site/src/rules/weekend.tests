// What the weekend and its used time do to the bill.
import ../testing/calls { account_of, figures_for, final_bill }
import ../testing/dates { january, weekend }
import ../testing/weekend_call {
  call_under, diary, long_weekend, unbroken_diary, weekend_terms, with_sunday,
}
import ./calendar { Calendar }
import ./call { Call }
import ./terms { Clause, Terms }

test "the weekend isn't counted" {
  expect final_bill(call_under(Terms { ..weekend_terms, calendar: Calendar {} })) == 34_200_00
  expect final_bill(call_under(weekend_terms)) == 7800_00
  expect figures_for(call_under(weekend_terms)).owners.run.used == 61 * 60 * 100
}

test "calendar time ends when exceptions do" {
  short = Terms { ..weekend_terms, hours: 24 }
  expect figures_for(call_under(short)).owners.run.ran_out_at() == january(9, 9)
  expect final_bill(call_under(short)) == 48_600_00
  expect final_bill(call_under(Terms { ..short, exceptions_end: false })) == 22_200_00
}

test "used time counts at the used rate, less any stoppage" {
  unless_used = Terms { ..weekend_terms, used_rate: 100 }
  expect final_bill(call_under(unless_used)) == 11_400_00
  expect final_bill(call_under(Terms { ..weekend_terms, used_rate: 50 })) == 9600_00
  stoppages = "0900-1100 Rain\n1200-1500 Shore conveyor breakdown"
  expect final_bill(call_under(unless_used, with_sunday(stoppages))) == 9600_00
  var holiday = call_under(unless_used, with_sunday("0900-1200 Holiday"))
  holiday.change_mark(4, mark => mark.confirm_used_time())
  expect final_bill(holiday) == 9600_00
}

test "a holiday counts at its clause's rate, even where the used rate is lower" {
  var terms = Terms { ..weekend_terms, calendar: long_weekend }
  expect figures_for(call_under(terms)).owners.run.used == 45 * 60 * 100
  expect final_bill(call_under(terms)) == -900_00
  expect final_bill(call_under(Terms { ..terms, used_rate: 100 })) == 11_400_00
  terms.clauses[:holiday] = Clause { rate: 50 }
  terms.exceptions_end = false
  expect final_bill(call_under(terms)) == 16_200_00
}

// The owners say that cargo was worked on Sunday, and the charterers that the ship waited.
fn disputed_sunday(terms: Terms) -> Call {
  var call = call_under(terms)
  call.change_mark(3, mark => {
    mark.dispute(terms)
    mark.relabel(:charterers, :waiting)
  })

  call
}

test "a dispute over Sunday's work changes the bill only if used time counts" {
  counted = figures_for(disputed_sunday(Terms { ..weekend_terms, used_rate: 100 }))
  expect counted.owners.bill == 11_400_00 and counted.charterers.bill == 7800_00
  expect counted.issues[0].verdict == :changes_bill and counted.issues[0].price.share == 3600_00
  excepted = figures_for(disputed_sunday(weekend_terms))
  expect excepted.owners.bill == 7800_00 and excepted.charterers.bill == 7800_00
  expect excepted.issues[0].verdict == :moot(:same_count)
}

test "a Sunday with no work suggests no more of it" {
  var call = call_under(weekend_terms, unbroken_diary)
  call.revise(call.text.replace("Monday 11", "0000-2400 Sunday, no work\nMonday 11"))
  expect call.diary().phrases.size == 5 and account_of(call).suggestions.is_empty()
}

test "work is queried if its period is corrected to say that there was none" {
  var call = call_under(weekend_terms)
  call.revise(diary.replace("1400 Loading", "1400 No loading"))
  expect account_of(call).queries is [:flawed(_, _, :in_doubt)]
}
