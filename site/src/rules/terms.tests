const three_days = Tariff {
  allowance: 72 * 6000,
  demurrage: 24_000,
  despatch: 12_000,
  commission: 0,
}

test "delay is billed by the minute, and time saved earns despatch" {
  expect three_days.bill(72 * 6000) == 0
  expect three_days.bill(75 * 6000) == 300_000
  expect three_days.bill(72 * 6000 + 100) == 1667
  expect three_days.bill(70 * 6000) == -100_000
}

test "the largest bill doesn't overflow" {
  dearest = Tariff { allowance: 0, demurrage: 1_000_000, despatch: 0, commission: 0 }
  expect dearest.bill(7_000_000_000) == 4_861_111_111_111
  expect Tariff { ..dearest, commission: 10 }.bill(7_000_000_000) == 4_375_000_000_000
}

test "the allowance is a number of hours, or the cargo at a daily rate" {
  expect Terms { hours: 1.5 }.allowance() == 9000
  expect Terms { hours: 0.33 }.allowance() == 2000

  // 31,000 tonnes at 7,000 a day take 6,377.14 minutes.
  by_cargo = Terms { basis: :cargo, hours: 1, cargo: 31_000, cargo_per_day: 7000 }
  expect by_cargo.allowance() == 637_700
}

test "there's no tariff until the allowance and the rate are both known" {
  expect Terms { hours: 72 }.tariff() is none
  expect Terms { demurrage: 9000 }.tariff() is none
  expect Terms { basis: :cargo, hours: 72, cargo: 5, demurrage: 9000 }.tariff() is none
  expect Terms { hours: 72, demurrage: 24_000, despatch: 12_000 }.tariff() == three_days
}

test "a clause replaces a label's usual rate, but can't make an exception of no exception" {
  var terms = Terms {}
  terms.clauses[:rain] = Clause { rate: 50 }
  terms.clauses[:no_exception] = Clause { rate: 0 }
  expect terms.clause(:rain).rate == 50 and terms.clause(:shifting).rate == 0
  expect terms.clause(:no_exception).rate == 100
}

test "a commission is a percentage from 0 to 10, with up to two decimals" {
  expect ["0", "10.00", "1.25", ".5", " 2.5 % ", "2,5"].filter_map(parse_commission)
    == [0, 10, 1.25, 0.5, 2.5, 2.5]
  expect parse_commission(each("10.01", "-0.01", "−1", "1.255", "1,000", "1.2.5", "%", "")) is none
}
