// A party's run of the clock, written out as lines that say why each counts as it does.
import ./rules/clock { Minute, Rate, Run, Stretch }
import ./rules/marks { Party, Reading }
import ./rules/reckoning { Case }

// `used` is the running total at the end of the line.
pub data Line { from: Minute, to: Minute, rate: Rate, remark: Text, used: Int, is_over: Bool }

pub fn Line.counted(self) -> Int { (@to - @from) * @rate }

pub fn lines(case: Case, party: Party, run: Run) -> List<Line> {
  readings = case.readings(party)
  var sheet = List<Line>()
  for stretch in run.stretches {
    line = Line {
      from: stretch.from,
      to: stretch.to,
      rate: stretch.rate,
      remark: remark(case, readings, run, stretch),
      used: stretch.used_before + stretch.counted(),
      is_over: run.is_over(stretch),
    }

    if edit sheet.last() is some(last) and last.rate == line.rate and last.remark == line.remark {
      (last.to, last.used) = (line.to, line.used)
    } else {
      sheet.push(line)
    }
  }

  sheet
}

// Something that bears on a minute's rate. `mention` is its name in the middle of a remark.
data Cause { title: Text, mention: Text, rate: Rate, is_exception: Bool }

fn remark(case: Case, readings: [Reading], run: Run, stretch: Stretch) -> Text {
  is_over = run.is_over(stretch)
  if is_over and run.laytime.exceptions_end { return "On demurrage, with no exceptions" }
  causes = (
    calendar_at(case, readings, stretch.from) + events_at(case, readings, stretch.from)
  ).sorted_by(cause => cause.rate)
  lowest = causes.first()
    else return if is_over { "On demurrage: time counts" } else { "Time counts" }

  // The cause that sets the rate comes first, and then any other exceptions that it overlaps.
  var others = List<Text>()
  for cause in causes[1..] {
    if cause.is_exception and not others.has(cause.mention) { others.push(cause.mention) }
  }

  lead = if is_over { "On demurrage: {lowest.mention}" } else { lowest.title }
  if others.is_empty() { lead } else { "{lead}, overlapping {others.join(" and ")}" }
}

fn events_at(case: Case, readings: [Reading], at: Minute) -> List<Cause> {
  readings
    .filter(
      reading => reading.label != :laytime
        and case.spell(reading).from <= at < case.spell(reading).to
    )
    .sorted_by(reading => reading.label != :no_exception)
    .map(reading => {
      (title, rate) = (reading.label.title, case.spell(reading).rate)
      Cause { title, mention: title.lower_ascii(), rate, is_exception: rate < clock.full_rate }
    })
}

fn calendar_at(case: Case, readings: [Reading], at: Minute) -> List<Cause> {
  calendar = case.terms.calendar
  if not calendar.covers(at) { return [] }

  var names = List<(Text, Text)>()
  if calendar.holiday_at(at) is some(holiday) {
    names.push(
      if holiday.name.is_empty() {
        ("Listed holiday", "listed holiday")
      } else {
        (holiday.name, holiday.name)
      }
    )
  }

  if calendar.weekly is some(period) and period.covers(at) {
    names.push(("Weekly period", "weekly period"))
  }

  spells = case.spells(readings)
  rate = case.terms.time_off().rate_at(at, spells)
  use = if clock.is_used(spells, at) { " (used)" } else { "" }
  names.map(((title, mention)) => Cause {
    title: title + use,
    mention: mention + use,
    rate,
    is_exception: true,
  })
}
