// A party's run of the clock, written out as lines that say why each counts as it does.
import ./rules/clock { Minute, Rate, Run, Stretch }
import ./rules/marks { Party, Reading }
import ./rules/reckoning { Case }

// `used` is the running total at the end of the line.
pub data Line { from: Minute, to: Minute, rate: Rate, remark: Text, used: Int, is_over: Bool }

pub fn Line.counted(self) -> Int { (@to - @from) * @rate }

pub fn lines(case: Case, party: Party, run: Run) -> List<Line> {
  readings = case.readings(party)
  var sheet = List<Line>()
  for stretch in run.stretches {
    line = Line {
      from: stretch.from,
      to: stretch.to,
      rate: stretch.rate,
      remark: remark(case, readings, run, stretch),
      used: stretch.used_before + stretch.counted(),
      is_over: run.is_over(stretch),
    }

    if edit sheet.last() is some(last) and last.rate == line.rate and last.remark == line.remark {
      (last.to, last.used) = (line.to, line.used)
    } else {
      sheet.push(line)
    }
  }

  sheet
}

fn remark(case: Case, readings: [Reading], run: Run, stretch: Stretch) -> Text {
  if not run.is_over(stretch) { return events_at(case, readings, stretch.from) }
  if run.laytime.exceptions_end { return "On demurrage, with no exceptions" }
  "On demurrage: {events_at(case, readings, stretch.from).lower_ascii()}"
}

// Names the event that sets a minute's rate, and any other stoppages that it overlaps.
fn events_at(case: Case, readings: [Reading], at: Minute) -> Text {
  covering = readings
    .filter(
      reading => reading.label != :laytime
        and case.spell(reading).from <= at < case.spell(reading).to
    )
    .sorted_by(reading => (case.spell(reading).rate, reading.label != :no_exception))
  lowest = covering.first() else return "Time counts"

  var others = List<Text>()
  for reading in covering[1..] {
    name = reading.label.title.lower_ascii()
    if case.spell(reading).rate < clock.full_rate and not others.has(name) { others.push(name) }
  }

  if others.is_empty() {
    lowest.label.title
  } else {
    "{lowest.label.title}, overlapping {others.join(" and ")}"
  }
}
