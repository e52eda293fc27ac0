// Small cases for the tests of pricing, in which a minute's delay costs exactly one dollar.
import ../rules/calendar { WeekTime, WeeklyPeriod }
import ../rules/clock { Minute, Rate }
import ../rules/marks { Anchor, Dispute, Mark, Position, Reading }
import ../rules/reckoning { Case }
import ../rules/terms { Clause, Commission, Hours, Label, Terms }

pub fn event(label: Label, from: Minute, to: Minute?) -> Reading {
  end = to.map(at => Anchor { at, words: "" })
  Reading { label, start: Anchor { at: from, words: "" }, end }
}

pub fn agreed(label: Label, from: Minute, to: Minute?) -> Position {
  :agreed(event(label, from, to))
}

pub fn differing(owners: Reading, charterers: Reading) -> Position {
  :disputed(Dispute { owners, charterers })
}

// The charterers claim a stoppage, and the owners deny it.
pub fn denied(label: Label, from: Minute, to: Minute) -> Position {
  differing(event(:no_exception, from, to), event(label, from, to))
}

pub fn allowing(hours: Hours) -> Terms { Terms { hours, demurrage: 1440 } }

pub fn case_of(terms: Terms, positions: [Position]) -> Case {
  var marks = List<Mark>()
  for id, position in positions { marks.push(Mark { id, position }) }
  Case.of(terms, marks, 1000) else panic("the case has no laytime or no terms")
}

// These are drawn from a few times, so that their spells often overlap and touch.
type Step = Int where 0 <= it <= 12

pub table Share | rate: Rate {
  none_of_it    | 0
  half          | 50
  all_of_it     | 100
}

pub data DrawnSpell { from: Step, steps: Step, share: Share, is_work: Bool }

pub data Drawn {
  owners_clock: DrawnSpell,
  charterers_clock: DrawnSpell?,
  stoppages: List<(DrawnSpell, DrawnSpell?)> where it.size <= 5,
  allowed_steps: Step,
  has_despatch: Bool,
  commission: Commission,
  exceptions_end: Bool,
  weekly: DrawnSpell?,
  used_share: Share,
  notice_steps: Step?,
  work_starts_clock: Bool,
}

fn DrawnSpell.reading(self, label: Label) -> Reading {
  if label == :laytime { return event(label, @from * 5, 240 - @steps * 5) }
  kind = if @is_work { Label.work } else { label }
  Reading { ..event(kind, @from * 20, @from * 20 + @steps * 10), rate: @share.rate }
}

fn position_of(label: Label, owners: DrawnSpell, charterers: DrawnSpell?) -> Position {
  other = charterers else return :agreed(owners.reading(label))
  differing(owners.reading(label), other.reading(label))
}

pub fn Drawn.case(self) -> Case {
  var positions: List<Position> = [position_of(:laytime, @owners_clock, @charterers_clock)]
  for (owners, charterers) in @stoppages { positions.push(position_of(:rain, owners, charterers)) }
  var terms = Terms {
    ..allowing(Hours.units(@allowed_steps * 25)),
    despatch: if @has_despatch { 720 } else { 0 },
    commission: @commission,
    exceptions_end: @exceptions_end,
    used_rate: @used_share.rate,
    notice: Hours.units((@notice_steps else 0) * 10),
    work_starts_clock: @work_starts_clock,
  }

  // The first minute of all is on a Thursday.
  if @weekly is some(drawn) {
    from = WeekTime { day: :thursday, time: drawn.from * 15 }
    to = WeekTime { ..from, time: from.time + 15 + drawn.steps * 15 }
    terms.calendar.weekly = WeeklyPeriod { from, to }
    terms.clauses[:holiday] = Clause { rate: drawn.share.rate }
  }

  case_of(terms, positions)
}
