import ./cases { Drawn, agreed, allowing, case_of, denied, differing, event }
import ./marks { Position }
import ./pricing
import ./terms { Terms }

// The verdict on the first of some marks, in a call of 400 minutes.
fn verdict(terms: Terms, positions: List<Position>) -> Verdict {
  case = case_of(terms, positions + [agreed(:laytime, 100, 500)])
  judge(case, case.marks[0], pricing.price(case).prices[0])
}

test "each moot dispute is given its reason" {
  terms = allowing(2)
  expect verdict(terms, [denied(:rain, 110, 120)]) == :changes_bill
  expect verdict(terms, [denied(:waiting, 110, 120)]) == :moot(:same_count)
  expect verdict(terms, [denied(:rain, 50, 100)]) == :moot(:off_the_clock)
  expect verdict(terms, [denied(:rain, 220, 300)]) == :moot(:on_demurrage)
  expect verdict(terms, [denied(:strike, 110, 120), agreed(:rain, 105, 120)]) == :moot(:covered)
  expect verdict(allowing(7), [denied(:rain, 110, 120)]) == :moot(:within_allowance)
  expect verdict(terms, [differing(event(:rain, 110, 120), event(:rain, 130, 140))])
    == :moot(:same_bill)
}

test "one minute is enough to change the bill" {
  terms = allowing(2)
  expect verdict(terms, [denied(:rain, 50, 101)]) == :changes_bill
  expect verdict(terms, [denied(:rain, 219, 300)]) == :changes_bill
  expect verdict(terms, [denied(:strike, 110, 121), agreed(:rain, 105, 120)]) == :changes_bill
  expect verdict(Terms { ..terms, exceptions_end: false }, [denied(:rain, 220, 300)])
    == :changes_bill
}

test "a dispute that matters only under a mix of outcomes isn't called moot" {
  // The first counts only if the owners lose the third and win the second.
  positions: List<Position> = [
    denied(:rain, 230, 250), denied(:shifting, 230, 250), denied(:rain, 110, 170),
  ]
  expect verdict(allowing(2), positions) == :only_with_others
}

test "a moot dispute changes nothing, however the others are settled" (drawn: Drawn) {
  case = drawn.case()
  priced = pricing.price(case)
  for index, mark in case.marks {
    if judge(case, mark, priced.prices[index]) is not :moot(_) { continue }
    for outcome in 0..(1 << case.marks.size) {
      var readings = case.readings(:owners)
      for at, other in case.marks {
        if ((outcome >> at) & 1) == 1 { readings[at] = other.reading(:charterers) }
      }

      bill = case.reckon(readings).bill
      readings[index] = mark.reading(:owners)
      expect case.reckon(readings).bill == bill
    }
  }
}
