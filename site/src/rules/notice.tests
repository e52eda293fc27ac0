import ../testing/calls { figures_for, final_bill }
import ../testing/dates { holiday_on, january }
import ../testing/weekend_call { long_weekend, noon_terms, office_terms, tendered_at }
import ./calendar { Calendar }

fn start_and_bill(at: Minute, terms: Terms) -> (Minute, Int) {
  call = tendered_at(at, terms)
  (figures_for(call).owners.run.laytime.start, final_bill(call))
}

test "the noon rule goes by when the notice takes effect" {
  expect start_and_bill(january(8, 12), noon_terms) == (january(8, 13), 5400_00)
  expect start_and_bill(january(8, 12, 1), noon_terms) == (january(9, 8), -3000_00)
  expect Notice(noon_terms, january(8, 17, 1)).effective == january(9, 8)
  expect start_and_bill(january(8, 17, 1), noon_terms) == (january(9, 13), -4200_00)
  expect start_and_bill(january(9, 12), noon_terms) == (january(11, 13), -5700_00)
}

test "without office hours a notice takes effect at once, but its morning is a free one" {
  terms = Terms { ..noon_terms, office_hours: none }
  saturday = january(9, 15)
  expect Notice(terms, saturday)
    == Notice { tendered: saturday, effective: saturday, due: january(11, 8) }
  expect Notice(Terms { ..terms, calendar: long_weekend }, saturday).due == january(12, 8)
}

test "the noon rule's own times can be changed" {
  terms = Terms { ..noon_terms, office_hours: none, noon_rule: NoonRule(12 * 60, 7 * 60) }
  expect Notice(terms, january(8, 12)).due == january(8, 12)
  expect Notice(terms, january(9, 15)).due == january(12, 7)
}

test "hours of notice run straight on, through the night and into the weekend" {
  expect start_and_bill(january(8, 17), office_terms) == (january(8, 23), -300_00)
  expect start_and_bill(january(8, 17, 1), office_terms).0 == january(9, 14)
}

test "a notice waits out fifty holidays in a row" {
  calendar = Calendar { holidays: List.filled_by(50, index => holiday_on(8 + index)) }
  expect Notice(Terms { ..office_terms, calendar }, january(8, 9)).effective == january(58, 8)
}

test "work starts the clock sooner, but never later, or before the laytime mark does" {
  terms = Terms { ..noon_terms, work_starts_clock: true }
  expect start_and_bill(january(8, 9), terms) == (january(8, 13), 5400_00)
  expect start_and_bill(january(8, 12, 1), terms) == (january(8, 14), 4800_00)
  expect start_and_bill(january(8, 17, 1), terms) == (january(8, 17, 1), 2990_00)
  expect start_and_bill(january(9, 12), terms).0 == january(10, 8)
}

test "each party's start follows its own reading of the work" {
  var call = tendered_at(january(8, 12, 1), Terms { ..noon_terms, work_starts_clock: true })
  call.change_mark(2, mark => {
    mark.dispute(noon_terms)
    mark.relabel(:charterers, :waiting)
  })

  figures = figures_for(call)
  expect figures.owners.bill == 4800_00 and figures.charterers.bill == -3000_00
  expect figures.issues[0].price.share == 7800_00
}

test "an office has to close after it opens, and the afternoon can't start before noon" {
  expect OfficeHours(17 * 60, each(8 * 60, 17 * 60)) fails Refusal.closes_too_soon
  expect NoonRule(11 * 60 + 59, 8 * 60) fails Refusal.before_noon
}
