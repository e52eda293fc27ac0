import ./testing/calls { account_of }

// By hand: the clock runs for 118.5 hours, of which 72 are allowed, and an hour over costs 1,000.
// Owners deduct 14 hours: shifting 2, rain 3, the crane and the rain within it 6, and the hopper 3.
// Charterers deduct 8.5 more, which makes the allowance outlast Friday's 2 hours of rain as well.
test "the example's bills and prices are those worked out by hand" {
  account = account_of(call())
  figures = account.figures else panic("the example has terms and laytime")
  expect figures.owners.bill == 32_500_00 and figures.charterers.bill == 22_000_00
  expect figures.issues.map(issue => issue.price.if_owners_concede / 100)
    == [-1500, 0, -3000, -6000, 0]
  expect figures.issues.map(issue => issue.price.if_charterers_concede / 100)
    == [1500, 0, 3000, 4000, 0]
  expect figures.issues.map(issue => issue.price.share / 100) == [1500, 0, 3000, 6000, 0]
  expect figures.issues[1].verdict == :moot(:covered)
    and figures.issues[4].verdict == :moot(:on_demurrage)
  expect account.queries is [:flawed(_, _, :no_end)] and account.suggestions.size == 1
}
