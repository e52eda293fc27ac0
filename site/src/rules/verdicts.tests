import ../testing/cases { Drawn, agreed, allowing, case_of, denied, differing, event }
import ./calendar { Calendar, WeekTime, WeeklyPeriod }
import ./marks { Position }
import ./pricing
import ./terms { Terms }

// The verdict on the first of some marks, in a call of 400 minutes.
fn verdict(terms: Terms, positions: List<Position>) -> Verdict {
  case = case_of(terms, positions + [agreed(:laytime, 100, 500)])
  judge(case, case.marks[0], pricing.price(case).prices[0])
}

test "each moot dispute is given its reason" {
  terms = allowing(2)
  expect verdict(terms, [denied(:rain, 110, 120)]) == :changes_bill
  expect verdict(terms, [denied(:waiting, 110, 120)]) == :moot(:same_count)
  expect verdict(terms, [denied(:rain, 50, 100)]) == :moot(:off_the_clock)
  expect verdict(terms, [denied(:rain, 220, 300)]) == :moot(:on_demurrage)
  expect verdict(terms, [denied(:strike, 110, 120), agreed(:rain, 105, 120)]) == :moot(:covered)
  expect verdict(allowing(7), [denied(:rain, 110, 120)]) == :moot(:within_allowance)
  expect verdict(terms, [differing(event(:rain, 110, 120), event(:rain, 130, 140))])
    == :moot(:same_bill)
}

test "one minute is enough to change the bill" {
  terms = allowing(2)
  expect verdict(terms, [denied(:rain, 50, 101)]) == :changes_bill
  expect verdict(terms, [denied(:rain, 219, 300)]) == :changes_bill
  expect verdict(terms, [denied(:strike, 110, 121), agreed(:rain, 105, 120)]) == :changes_bill
  expect verdict(Terms { ..terms, exceptions_end: false }, [denied(:rain, 220, 300)])
    == :changes_bill
}

test "a dispute that matters only under a mix of outcomes isn't called moot" {
  // The first counts only if the owners lose the third and win the second.
  positions: List<Position> = [
    denied(:rain, 230, 250), denied(:shifting, 230, 250), denied(:rain, 110, 170),
  ]
  expect verdict(allowing(2), positions) == :only_with_others
}

test "nor is one that starts in the notice time and goes on after it" {
  positions = [
    denied(:rain, 110, 161),
    denied(:shifting, 110, 161),
    differing(event(:other, 110, 161), event(:waiting, 110, 161)),
  ]
  expect verdict(Terms { ..allowing(2), notice: 1 }, positions) == :only_with_others
}

// Minutes 150 to 250 are calendar time, unless they're used.
fn unless_used(terms: Terms) -> Terms {
  weekly = WeeklyPeriod {
    from: WeekTime { day: :thursday, time: 150 },
    to: WeekTime { day: :thursday, time: 250 },
  }

  Terms { ..terms, calendar: Calendar { weekly }, used_rate: 100 }
}

fn doubted_work(from: Minute, to: Minute) -> Position {
  differing(event(:work, from, to), event(:waiting, from, to))
}

test "a stoppage in calendar time is moot, unless someone says that the time was used" {
  (terms, shower) = (unless_used(allowing(2)), denied(:rain, 160, 170))
  expect verdict(terms, [shower]) == :moot(:calendar_time)
  expect verdict(terms, [shower, agreed(:work, 169, 180)]) == :changes_bill
  rival = denied(:shifting, 160, 170)
  expect verdict(terms, [shower, rival, doubted_work(170, 180)]) == :moot(:calendar_time)

  // It counts only if the owners win on the work, and the charterers on the shifting.
  disowned = differing(event(:shifting, 160, 170), event(:waiting, 160, 170))
  expect verdict(terms, [shower, disowned, doubted_work(169, 180)]) == :only_with_others
}

test "disputed work is moot where other work or a stoppage settles the matter" {
  (terms, work) = (unless_used(allowing(2)), doubted_work(160, 170))
  expect verdict(terms, [work]) == :changes_bill
  expect verdict(terms, [doubted_work(110, 150)]) == :moot(:same_count)
  expect verdict(terms, [work, agreed(:work, 160, 170)]) == :moot(:same_count)
  expect verdict(terms, [work, agreed(:rain, 160, 170)]) == :moot(:covered)
  expect verdict(unless_used(allowing(5)), [work]) == :changes_bill
  expect verdict(unless_used(allowing(6)), [work]) == :moot(:within_allowance)
}

test "work in the notice time isn't moot if it could start the clock" {
  terms = Terms { ..allowing(2), notice: 1, work_starts_clock: true }
  work = doubted_work(110, 120)
  expect verdict(Terms { ..terms, work_starts_clock: false }, [work]) == :moot(:same_count)
  expect verdict(terms, [work]) == :changes_bill
  expect verdict(terms, [work, agreed(:work, 105, 106)]) == :moot(:same_count)

  // Each party has other work that starts sooner, but each could lose on that.
  theirs = differing(event(:waiting, 105, 106), event(:work, 105, 106))
  expect verdict(terms, [work, doubted_work(105, 106), theirs]) == :only_with_others
}

test "two notices on one morning give the same clock, unless work could come between them" {
  terms = Terms { ..allowing(2), has_noon_rule: true, work_starts_clock: true }
  laytime = differing(event(:laytime, 300, 1000), event(:laytime, 400, 1000))
  (from, expected) = each<(Minute, Verdict)>((400, :moot(:same_count)), (399, :changes_bill))
  case = case_of(terms, [laytime, doubted_work(from, 500), denied(:rain, 800, 810)])
  expect judge(case, case.marks[0], pricing.price(case).prices[0]) == expected
}

test "a moot dispute changes nothing, however the others are settled" (drawn: Drawn) {
  case = drawn.case()
  priced = pricing.price(case)
  for index, mark in case.marks {
    if judge(case, mark, priced.prices[index]) is not :moot(_) { continue }
    for outcome in 0..(1 << case.marks.size) {
      var readings = case.readings(:owners)
      for at, other in case.marks {
        if ((outcome >> at) & 1) == 1 { readings[at] = other.reading(:charterers) }
      }

      bill = case.reckon(readings).bill
      readings[index] = mark.reading(:owners)
      expect case.reckon(readings).bill == bill
    }
  }
}
