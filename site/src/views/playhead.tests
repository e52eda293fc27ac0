import test_tabs { css, wait }
import ../testing/pages { open_example }

with test_tabs

const whole_call: List<Text> = [
  "Owners: the allowance runs out on Fri 18 Dec 02:00.",
  "Charterers: the allowance runs out on Fri 18 Dec 12:30.",
]

test "the slider reads both clocks at any minute" {
  tab = open_example()
  expect tab.texts(css(".readout")) == whole_call
  tab.type("Moment of the call", "60")
  expect tab.texts(css(".readout"))[0] == "Owners: 3d 00h 00m left. The clock isn't running."

  // The slider counts minutes from Monday 05:40.
  tab.type("Moment of the call", "2675")
  expect tab.texts(css(".playhead time")) == ["Wed 16 Dec 02:15"]
  expect tab.texts(css(".readout")) == [
    "Owners: 1d 17h 00m left. Rain, overlapping ship's breakdown (0%).",
    "Charterers: 1d 18h 30m left. Rain, overlapping ship's breakdown (0%).",
  ]
  tab.type("Moment of the call", "5780")
  expect tab.texts(css(".readout")) == [
    "Owners: 4h 00m over. On demurrage, with no exceptions (100%).",
    "Charterers: 5h 30m left. Rain (0%).",
  ]
  tab.type("Moment of the call", "0")
  expect tab.texts(css(".readout")) == whole_call
}

test "the clock runs, pauses, and goes on to the end" {
  tab = open_example()
  tab.set_frame_rate(4)
  tab.click("Run the clock")
  wait(10s)
  tab.click("Pause")
  halfway = tab.texts(css(".playhead time"))
  wait(2s)
  expect halfway[0].starts_with("Wed 16 Dec") and tab.texts(css(".playhead time")) == halfway
  tab.click("Run the clock")
  wait(12s)
  expect tab.texts(css(".readout")) == whole_call and tab.is_visible("Run the clock")
}

test "the pointer reads the clocks for as long as it's over the chart" {
  tab = open_example()
  tab.hover(css(".climb .track"))
  expect tab.texts(css(".playhead time"))[0].starts_with("Wed 16 Dec")
  tab.hover(css("h1"))
  expect tab.texts(css(".readout")) == whole_call
}
