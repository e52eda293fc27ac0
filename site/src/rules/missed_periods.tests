// Lines with a period that gives no suggestion, from the pasted text to the bill and its queries.
import ./line_queries { outcome }
import ./usual_call { adding, approving }

test "a line is queried if only one of its two wet periods is suggested" {
  (line, bill) = each(
    ("Loading stopped 1000-1130, 1400-1500 due to rain", "6,600.00"),
    ("Stopped 1000-1130 and 1400-1500 for rain", "6,600.00"),
    ("| 1000-1130 | 1400-1500 | Rain |", "6,300.00"),
    ("Rain\t1000\t1130\t1400\t1500", "6,300.00"),
  )
  expect outcome(adding(line)) == [bill, line.replace("\t", " ")]
  expect outcome(approving(adding(line))) == [bill]
}

test "it isn't if the other is suggested as something else" {
  expect outcome(adding("1000-1130 Rain, 1400-1500 Loading")) == ["6,300.00"]
}
