import ./example
import ./reading/events

// The example's figures, with this many disputes that change the bill and this many that don't.
fn tally(costly: Int, moot: Int) -> Text {
  call = example.call()
  figures = Account(call, call.diary(), events.find(call.diary().phrases)).figures
    else panic("the example has figures")
  issues = List.filled(costly, figures.issues[0]) + List.filled(moot, figures.issues[1])
  disputes(Figures { ..figures, issues })
}

test "a lone dispute that makes no difference is spoken of in the singular" {
  expect tally(0, 1) == "0 of 1 dispute changes the bill"
}
