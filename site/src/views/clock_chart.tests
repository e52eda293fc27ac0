import test_tabs { BrowserTab, css }
import ../testing/pages { add_holiday, open_example }

with test_tabs

// The example's chart runs for 124 hours and 50 minutes, from Monday 05:40 to Saturday 10:30.
const chart_hours = 124.8333

// Where something is drawn from and to, to the nearest half hour after midnight on Monday morning.
fn hours_of(tab: BrowserTab, target: Str) -> List<(F64, F64)> {
  plot = tab.bounding_box(css(".climb .track"))
  tab.bounding_boxes(target).map(box => {
    from = 5.6667 + (box.x - plot.x) / plot.width * chart_hours
    to = from + box.width / plot.width * chart_hours
    ((from * 2.0).round() / 2.0, (to * 2.0).round() / 2.0)
  })
}

test "marks and demurrage are drawn at their own times" {
  tab = open_example()
  expect hours_of(tab, css("[data-label=ship_breakdown] .bar")) == [(46.0, 56.0), (61.0, 67.0)]
  expect hours_of(tab, css("[data-party=owners] .stretch.over")) == [(98.0, 130.5)]
  expect hours_of(tab, css("[data-party=charterers] .stretch.over")) == [(108.5, 130.5)]
  expect hours_of(tab, css(".ran-out")).map(((from, to)) => ((from + to) / 2.0).round())
    == [98.0, 109.0]
  expect tab.count(css(".bar.disputed")) == 5 and tab.texts(css(".bar.open")) == ["?"]
}

test "each line climbs from nothing to its party's total" {
  tab = open_example()

  // The top of the chart is a twelfth above the owners' 104.5 hours. The charterers use 94.
  for (party, last) in [("owners", " 100.00,7.69"), ("charterers", " 100.00,16.97")] {
    points = tab.attribute(css("polyline[data-party={party}]"), "points") else ""
    expect points.starts_with("5.07,100.00 ") and points.ends_with(last)
  }
}

test "a bar opens its mark" {
  tab = open_example()
  tab.click("Show Shifting, Mon 14 Dec 15:00")
  expect tab.texts(css(".dock h3")) == ["Shifting, Mon 14 Dec 15:00"]
}

test "a stretch is as tall as the share of it that counts" {
  tab = open_example()
  full = tab.bounding_box(css(".strip[data-party=owners] .track")).height
  heights = tab.bounding_boxes(css("[data-party=owners] .stretch"))
    .map(box => (box.height / full * 2.0).round())

  // In halves: waiting, shifting, idle, work, rain, idle, work, one crane, and then rain.
  expect heights[..9] == [2.0, 0.0, 2.0, 2.0, 0.0, 2.0, 2.0, 1.0, 0.0]
}

test "calendar time is drawn at its own times, joined up and cut to the chart" {
  tab = open_example()
  expect not tab.is_visible("Calendar time")
  tab.click("Contract terms")
  tab.click("Set the weekly period")
  for day in [16, 17, 19, 25] { add_holiday(tab, "2026-12-{day}") }
  tab.click("Clock and disputes")
  expect tab.is_visible("Calendar time")
  expect hours_of(tab, css(".time-off")) == [(5.5, 8.0), (48.0, 96.0), (120.0, 130.5)]
}
