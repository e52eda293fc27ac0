import ../example

test "a rail joins the rows of its phrases, and no two in a lane touch" {
  call = example.call()
  rows = entries(call.diary().phrases)
  placed = rails(rows, call.marks)
  expect rows[..6].map(entry => entry.row) == [2, 3, 4, 5, 6, 8]

  // The first rain runs to the later of its two ends.
  rain = placed.first_where(rail => rail.first_row == 8 and rail.mark.label() == :rain)
    else panic("it's marked")
  expect rain.last_row == 10 and not rain.is_open
  expect placed.count(rail => rail.is_open) == 1
  expect placed.all(one => placed.count(other => other.lane == one.lane and touch(one, other)) == 1)
}
