// Where things go on the chart. Every position is a percentage of its width or its height.
import ../rules/account { Figures }
import ../rules/calendar { Calendar }
import ../rules/clock { Minute, Run }
import ../rules/marks { Mark }
import ../rules/terms { Label, minutes_per_day }

const most_day_labels = 8

// The chart spans the minutes from `from` to `to`, and counted time from nothing to `top`.
pub data Scale { from: Minute, to: Minute, top: Int } where from < to and top > 0

pub fn scale_of(figures: Figures) -> Scale {
  runs = [figures.owners.run, figures.charterers.run]
  var moments = List<Minute>()
  for run in runs { moments.extend([run.laytime.start, run.laytime.end]) }
  for bar in figures.case.marks.map(bar_of) { moments.extend([bar.from, bar.to]) }

  from = moments.min() else panic("there are two runs")
  highest = max(max(runs[0].used, runs[1].used), figures.case.tariff.allowance)
  Scale { from, to: max(moments.max() else from, from + 60), top: highest + highest / 12 + 1 }
}

pub fn Scale.x(self, at: Int) -> F64 { 100.0 * F64(at - @from) / F64(@to - @from) }
pub fn Scale.width(self, from: Minute, to: Minute) -> F64 { @x(to) - @x(from) }

// This is measured from the top.
pub fn Scale.y(self, used: Int) -> F64 { 100.0 - 100.0 * F64(used) / F64(@top) }

pub fn Scale.minute_at(self, fraction: F64) -> Minute {
  (F64(@from) + fraction * F64(@to - @from)).round().to_int_clamped(@from, @to)
}

// Where each labelled day begins. A long call labels only some of them.
pub fn Scale.days(self) -> List<Minute> {
  step = (@to - @from).ceil_div(minutes_per_day * most_day_labels) * minutes_per_day
  var starts: List<Minute> = [@from]
  var midnight = @from - @from % minutes_per_day + step
  while midnight < @to {
    starts.push(midnight)
    midnight += step
  }

  starts
}

// Where each unbroken span of calendar time on the chart starts and ends.
pub fn Scale.calendar_spans(self, calendar: Calendar) -> List<(Minute, Minute)> {
  var spans = List<(Minute, Minute)>(), at = @from
  while at < @to {
    next = calendar.next_change(at, @to)
    if calendar.covers(at) {
      if edit spans.last() is some(last) and last.1 == at {
        last.1 = next
      } else {
        spans.push((at, next))
      }
    }

    at = next
  }

  spans
}

// The corners of a run's line of time used.
pub fn Scale.curve(self, run: Run) -> List<(F64, F64)> {
  var corners = run.stretches.map(stretch => (@x(stretch.from), @y(stretch.used_before)))
  corners.push((@x(run.laytime.end), @y(run.used)))
  corners
}

// A bar covers all that either party says of a mark.
pub data Bar { mark: Mark, from: Minute, to: Minute, is_open: Bool }
pub data Lane { key label: Label, bars: List<Bar> }

fn bar_of(mark: Mark) -> Bar {
  (one, other) = (mark.reading(:owners), mark.reading(:charterers))
  from = min(one.start.at, other.start.at)
  to = max(from, max(one.end?.at else from, other.end?.at else from))
  Bar { mark, from, to, is_open: not one.is_whole() or not other.is_whole() }
}

// There's a lane for each label that's in use. Laytime has none, since the clocks show it.
pub fn lanes(marks: [Mark]) -> List<Lane> {
  all = Label.all.map(label => Lane {
    label,
    bars: marks.filter(mark => mark.label() == label).map(bar_of),
  })

  all.filter(lane => lane.label != :laytime and not lane.bars.is_empty())
}

test "a long call labels fewer days" {
  expect Scale { from: 600, to: 3000, top: 1 }.days() == [600, 1440, 2880]
  expect Scale { from: 0, to: 400 * 1440, top: 1 }.days().size == most_day_labels
}
