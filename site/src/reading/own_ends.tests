// Which stoppage an end belongs to, from the pasted text to the bill and its queries.
import ../rules/line_queries { outcome }
import ../rules/usual_call { adding, approving }

test "a shower with no end doesn't take the end of the next night's" {
  night = "0200-0300 Rain\n0300 Rain stopped"
  expect outcome(adding("1000 Rain commenced", next_day: night)) == ["6,600.00", "Rain commenced"]
  expect outcome(adding("1000 Rain commenced\n1200 Rain stopped", next_day: night)) == ["5,400.00"]
}

test "nor a second end that the next shower is given" {
  call = adding("1000 Rain commenced\n2000 Rain commenced\n2100 Rain stopped\n2130 Weather cleared")
  expect outcome(approving(call)) == ["6,600.00", "Rain commenced"]
}

test "a crane's breakdown isn't ended by something else's repair or return" {
  news = each("Gangway repaired", "Master back on board")
  call = adding("1000 Crane 2 broke down\n1100 {news}")
  expect outcome(approving(call)) == ["7,200.00", "Crane 2 broke down"]
}

test "but it is by its own, or by one that names nothing" {
  news = each("Crane repaired", "Crane 2 back in service", "Repairs completed")
  expect outcome(adding("1000 Crane 2 broke down\n1100 {news}")) == ["6,600.00"]
}
