import ../testing/cases { Drawn, agreed, allowing, case_of, denied }

fn dollars(case: Case) -> List<(Int, Int, Int)> {
  price(case).prices[1..].map(price => {
    (price.if_owners_concede / 100, price.if_charterers_concede / 100, price.share / 100)
  })
}

test "a dispute by itself has one price" {
  case = case_of(allowing(2), [agreed(:laytime, 0, 300), denied(:rain, 10, 40)])
  expect dollars(case) == [(-30, 30, 30)]
}

test "of two claims for the same minutes, the charterers need win only one" {
  case = case_of(allowing(2), [
    agreed(:laytime, 0, 300), denied(:rain, 10, 40), denied(:shifting, 10, 40),
  ])
  expect dollars(case) == [(-30, 0, 0), (-30, 0, 30)]
}

test "a short stoppage that delays the allowance's end can bring a long one into play" {
  case = case_of(allowing(2), [
    agreed(:laytime, 0, 400), denied(:rain, 10, 20), agreed(:holiday, 125, 300),
  ])
  expect dollars(case) == [(-185, 185, 185), (0, 0, 0)]
}

test "conceding a mark changes that party's bill by just the price that was shown" (drawn: Drawn) {
  case = drawn.case()
  priced = price(case)
  for index, mark in case.marks {
    for party in Party.all {
      var marks = copy case.marks
      marks[index].settle(party.other())
      settled = Case.of(case.terms, marks, case.last_entry) else panic("it's the same case")
      (before, after) = (case.reckon(case.readings(party)), settled.reckon(settled.readings(party)))
      expect after.bill - before.bill == priced.prices[index].concession(party)
    }
  }
}
