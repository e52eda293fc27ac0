import ./example
import ./rules/marks { Anchor }
import ./testing/calls { figures_for }

// The example's figures, with this many disputes that change the bill and this many that don't.
fn tally(costly: Int, moot: Int) -> Text {
  figures = figures_for(example.call())
  issues = List.filled(costly, figures.issues[0]) + List.filled(moot, figures.issues[1])
  disputes(Figures { ..figures, issues })
}

test "a lone dispute that makes no difference is spoken of in the singular" {
  expect tally(0, 1) == "0 of 1 dispute changes the bill"
}

test "every tally of up to two disputes agrees in number" {
  expect [tally(0, 0), tally(1, 0), tally(0, 1), tally(2, 0), tally(1, 1), tally(0, 2)] == [
    "Nothing is in dispute",
    "1 of 1 dispute changes the bill",
    "0 of 1 dispute changes the bill",
    "2 of 2 disputes change the bill",
    "1 of 2 disputes changes the bill",
    "0 of 2 disputes change the bill",
  ]
}

test "a query about a time with no words names its kind of event" {
  event = Reading { label: :rain, start: Anchor { at: 20_822 * 1440 + 840, words: "" } }
  expect question(:unmarked_without_end(event))
    == "Rain (Mon 4 Jan 14:00) isn't marked, and has no end. Is it an event?"
}
