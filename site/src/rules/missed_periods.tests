// Lines with a period that gives no suggestion, from the pasted text to the bill and its queries.
import ../reading/events
import ../testing/calls { account_of, approving, outcome }
import ../testing/usual_call { adding }
import ./marks { Reading }

test "a line is queried if only one of its two wet periods is suggested" {
  (line, bill) = each(
    ("Loading stopped 1000-1130, 1400-1500 due to rain", "6,600.00"),
    ("Stopped 1000-1130 and 1400-1500 for rain", "6,600.00"),
    ("| 1000-1130 | 1400-1500 | Rain |", "6,300.00"),
    ("Rain\t1000\t1130\t1400\t1500", "6,300.00"),
  )
  expect outcome(adding(line)) == [bill, line.replace("\t", " ")]
  expect outcome(approving(adding(line))) == [bill]
}

test "it isn't if the other is suggested as something else" {
  expect outcome(adding("1000-1130 Rain, 1400-1500 Loading")) == ["6,300.00"]
}

// What an hour of each takes off the bill, in cents. Half of a strike counts.
table Cause | words: Str        | saving: Int {
  rain      | "rain"            | 600_00
  crane     | "crane breakdown" | 600_00
  strike    | "strike"          | 300_00
}

// Where a line has its cause, and what else it says.
table Wording | text: Str {
  cause_first | "<cause> <periods>"
  cause_last  | "<periods> <cause>"
  around      | "Loading stopped <periods> due to <cause>"
  bare_verb   | "Stopped <periods> for <cause>"
  bracketed   | "Loading suspended <periods> (<cause>)"
  with_talk   | "Stopped <periods> for <cause>, more expected"
  in_cells    | "| <periods> | <cause> |"
  in_columns  | "<cause>\t<periods>"
  next_line   | "<periods>\n<cause>"
}

table Layout | link: Str | parting: Str {
  commas     | "-"       | ", "
  ands       | " to "    | " and "
  cells      | "-"       | " | "
  all_cells  | " | "     | " | "
  columns    | "\t"      | "\t"
}

test "a final bill has taken off every period that a line puts down to a stoppage" {
  (cause, wording, layout, count) =
    (each(Cause.all), each(Wording.all), each(Layout.all), each(1..=4))
  periods = List.filled_by(count, index => "{10 + 2 * index}:00{layout.link}{11 + 2 * index}:00")
  line =
    wording.text.replace("<cause>", cause.words).replace("<periods>", periods.join(layout.parting))
  account = account_of(adding(line))
  if account.is_final {
    expect account.figures?.owners.bill == 7200_00 - count * cause.saving
  }
}

test "marking the period by hand answers the query, and turning down the other raises none" {
  (line, missed) =
    each(("Stopped 1000-1130 and 1400-1500 for rain", 0), ("1000 1130 1400 1500 Rain", 2))
  var call = adding(line)
  anchors = call.diary().lines[3].phrases.map(events.anchor)
  _ = call.add_mark(Reading { label: :rain, start: anchors[missed], end: anchors[missed + 1] })
  expect outcome(call) == ["5,700.00"]
  call.remove_mark(3)
  call.dismiss(copy account_of(call).suggestions[0])
  expect account_of(call).is_final
}

test "a period is missed though work ends on it, or it has no end of its own" {
  line = "Loading stopped from 1000, 1400-1500 due to rain"
  expect outcome(adding(line)) == ["6,600.00", line]
}

test "a line isn't queried for a period with no trouble, a third figure, or rain that's going on" {
  (lines, bill) = each(
    ("1000-1130 Shifting, 1200-1300 Meal break", "6,300.00"),
    ("1000\t1130\t1.50\tRain", "6,300.00"),
    ("1000 Rain commenced\nLoading stopped from 1005 due to rain\n1130 Rain stopped", "6,300.00"),
  )
  expect outcome(adding(lines)) == [bill]
}
