// What the charterers keep out of demurrage, and what that does to the gap and the prices.
import json
import ../testing/calls { account_of, figures_for, final_bill }
import ../testing/cases { agreed, allowing, case_of, denied }
import ../testing/commissioned_calls { example_at, short_call }
import ./call { Call }
import ./pricing { Price }
import ./terms { Commission, Terms }
import ./verdicts

test "it comes off both bills and the gap, and leaves the clocks and the queries alone" {
  (before, after) = (figures_for(example_at(0)), figures_for(example_at(2.5)))
  expect (before.owners.bill, before.charterers.bill) == (32_500_00, 22_000_00)
  expect (after.owners.bill, after.charterers.bill, after.gap())
    == (31_687_50, 21_450_00, 10_237_50)
  expect (after.owners.gross, after.owners.commission) == (32_500_00, 812_50)
  expect after.owners.run == before.owners.run and after.charterers.run == before.charterers.run
  expect account_of(example_at(2.5)).queries == account_of(example_at(0)).queries
}

test "half a cent of commission goes up, and less than half goes down" {
  expect final_bill(short_call(24, 0)) == 610_00
  expect final_bill(short_call(24, 1.25)) == 602_37
  expect final_bill(short_call(24, 1.24)) == 602_44
}

test "despatch bears none" {
  expect final_bill(short_call(26, each<Commission>(0, 1.25, 10))) == -295_00
}

test "a dispute that turns despatch into demurrage bears it on the demurrage alone" {
  terms = Terms { ..allowing(2), despatch: 720, commission: 10 }
  case = case_of(terms, [agreed(:laytime, 0, 140), denied(:rain, 10, 40)])
  priced = pricing.price(case)
  expect (priced.owners_bill, priced.charterers_bill) == (18_00, -5_00)
  expect priced.prices[1]
    == Price { if_owners_concede: -23_00, if_charterers_concede: 23_00, share: 23_00 }
}

test "the shares still add up to the gap when each one's commission has half a cent" {
  terms = Terms { ..allowing(2), commission: 2.5 }
  case = case_of(terms, [agreed(:laytime, 0, 130), denied(:rain, 10, 11), denied(:rain, 20, 21)])
  priced = pricing.price(case)
  expect (priced.owners_bill, priced.charterers_bill) == (9_75, 7_80)
  expect priced.prices.map(price => price.share) == [0, 97, 98]
}

test "a dispute over a cent that the commission takes doesn't change the bill" {
  (commission, verdict) =
    each<(Commission, verdicts.Verdict)>((0, :changes_bill), (10, :moot(:same_bill)))
  terms = Terms { hours: 2, demurrage: 14.40, commission }
  case = case_of(terms, [agreed(:laytime, 0, 125), denied(:rain, 10, 11)])
  expect verdicts.judge(case, case.marks[1], pricing.price(case).prices[1]) == verdict
}

test "a file doesn't open with a commission that the page would refuse" {
  file = json.encode(example_at(2.5))
  expect json.try_decode<Call>(file)?.terms.commission == 2.5
  changed = file.replace(`"commission":2.50`, `"commission":` + each("10.01", "-1", "1.255"))
  expect json.try_decode<Call>(changed) is none
}
