import ./rules/cases { Drawn, agreed, allowing, case_of }
import ./rules/terms { Terms }

fn sheet_of(case: Case) -> List<Line> {
  lines(case, :owners, case.reckon(case.readings(:owners)).run)
}

test "a line names the stoppage with the lowest rate" {
  case = case_of(Terms { ..allowing(1), exceptions_end: false }, [
    agreed(:laytime, 0, 200), agreed(:work, 0, 15), agreed(:strike, 10, 50), agreed(:rain, 20, 30),
    agreed(:rain, 150, 200),
  ])
  expect sheet_of(case).map(line => "{line.from}-{line.to} {line.rate}% {line.remark}") == [
    "0-10 100% Cargo work",
    "10-20 50% Strike",
    "20-30 0% Rain, overlapping strike",
    "30-50 50% Strike",
    "50-85 100% Time counts",
    "85-150 100% On demurrage: time counts",
    "150-200 0% On demurrage: rain",
  ]
}

test "the lines cover the clock once, and add up to the time used" (drawn: Drawn) {
  case = drawn.case()
  run = case.reckon(case.readings(:owners)).run
  var at = copy run.laytime.start, used = 0
  for line in sheet_of(case) {
    used += line.counted()
    expect line.from == at and line.used == used
    at = line.to
  }

  expect at == run.laytime.end and used == run.used
}
