import ../testing/cases { agreed, allowing, case_of, differing, event }

fn bill(case: Case, party: Party) -> Int { case.reckon(case.readings(party)).bill }

test "the clock starts when the notice time is up" {
  case = case_of(Terms { ..allowing(1), notice: 2 }, [agreed(:laytime, 100, 400)])
  expect bill(case, :owners) == 120_00
}

test "no time counts if the work is done within the notice time" {
  case = case_of(Terms { ..allowing(1), notice: 6, despatch: 720 }, [agreed(:laytime, 100, 400)])
  expect bill(case, :owners) == -30_00
}

test "each party's bill follows its own reading" {
  case = case_of(allowing(1), [
    differing(event(:laytime, 0, 300), event(:laytime, 20, 300)),
    differing(event(:shore_breakdown, 30, 50), event(:ship_breakdown, 30, 60)),
  ])
  expect bill(case, :owners) == 230_00 and bill(case, :charterers) == 190_00
}

test "until they have ends, a stoppage deducts nothing and laytime runs to the last entry" {
  case = case_of(allowing(1), [
    agreed(:laytime, 0, none), agreed(:rain, 10, none), agreed(:rain, 30, 20),
  ])
  expect bill(case, :charterers) == 940_00
}

test "there's no case without laytime or without terms" {
  marks = case_of(allowing(1), [agreed(:laytime, 0, 9), agreed(:rain, 1, 2)]).marks
  expect Case.of(allowing(1), marks[1..], 9) is none and Case.of(Terms {}, marks, 9) is none
}
