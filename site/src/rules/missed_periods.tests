// Lines with a period that gives no suggestion, from the pasted text to the bill and its queries.
import ./line_queries { account_of, outcome }
import ./usual_call { adding, approving }

test "a line is queried if only one of its two wet periods is suggested" {
  (line, bill) = each(
    ("Loading stopped 1000-1130, 1400-1500 due to rain", "6,600.00"),
    ("Stopped 1000-1130 and 1400-1500 for rain", "6,600.00"),
    ("| 1000-1130 | 1400-1500 | Rain |", "6,300.00"),
    ("Rain\t1000\t1130\t1400\t1500", "6,300.00"),
  )
  expect outcome(adding(line)) == [bill, line.replace("\t", " ")]
  expect outcome(approving(adding(line))) == [bill]
}

test "it isn't if the other is suggested as something else" {
  expect outcome(adding("1000-1130 Rain, 1400-1500 Loading")) == ["6,300.00"]
}

table Cause | words: Str {
  rain      | "rain"
  crane     | "crane breakdown"
  strike    | "strike"
}

// Where a line has its cause, and what else it says.
table Wording | text: Str {
  cause_first | "<cause> <periods>"
  cause_last  | "<periods> <cause>"
  around      | "Loading stopped <periods> due to <cause>"
  bare_verb   | "Stopped <periods> for <cause>"
  bracketed   | "Loading suspended <periods> (<cause>)"
  with_talk   | "Stopped <periods> for <cause>, more expected"
  in_cells    | "| <periods> | <cause> |"
  in_columns  | "<cause>\t<periods>"
  next_line   | "<periods>\n<cause>"
}

table Layout | link: Str | parting: Str {
  commas     | "-"       | ", "
  ands       | " to "    | " and "
  cells      | "-"       | " | "
  all_cells  | " | "     | " | "
  columns    | "\t"      | "\t"
}

test "a final bill has taken off every period that a line puts down to a stoppage" {
  (cause, wording, layout, count) =
    (each(Cause.all), each(Wording.all), each(Layout.all), each(1..=4))
  periods = List.filled_by(count, index => "{10 + 2 * index}:00{layout.link}{11 + 2 * index}:00")
  line =
    wording.text.replace("<cause>", cause.words).replace("<periods>", periods.join(layout.parting))
  account = account_of(adding(line))
  if account.is_final { expect account.figures?.owners.bill == (12 - count) * 600_00 }
}
