// Turns the marks into a run of the clock and a bill, for either party or any mix of the two.
import ./clock { Laytime, Minute, Run, Spell }
import ./counting
import ./marks { Mark, Party, Reading }
import ./terms { Tariff, Terms }

// All that a bill depends on. Laytime that has no end yet runs to `last_entry`.
pub data Case { terms: Terms, tariff: Tariff, marks: List<Mark>, last_entry: Minute }

// There's nothing to price until the terms are known and laytime has been marked.
pub fn Case.of(terms: Terms, marks: [Mark], last_entry: Minute) -> Case? {
  if not marks.any(mark => mark.is_laytime()) { return none }
  Case { terms, tariff: try terms.tariff(), marks, last_entry }
}

// `bill` is in cents, and is negative for despatch.
pub data Reckoning { run: Run, bill: Int }

pub fn Case.readings(self, party: Party) -> List<Reading> {
  @marks.map(mark => mark.reading(party))
}

pub fn Case.reckon(self, readings: [Reading]) -> Reckoning {
  claim result.run.used
    == counting.used_by(result.run.laytime, @spells(readings), result.run.laytime.end)
  claim result.run.laytime.allowance == @tariff.allowance
  claim result.run.laytime.exceptions_end == @terms.exceptions_end
  claim result.bill == @tariff.bill(result.run.used)

  run = clock.run(@laytime(readings), @spells(readings))
  Reckoning { run, bill: @tariff.bill(run.used) }
}

pub fn Case.laytime(self, readings: [Reading]) -> Laytime {
  reading = readings.first_where(reading => reading.label == :laytime)
    else panic("a case has a laytime mark")
  end = reading.end?.at else @last_entry
  start = min(reading.start.at + terms.minutes_in(@terms.notice), end)
  Laytime { start, end, allowance: @tariff.allowance, exceptions_end: @terms.exceptions_end }
}

pub fn Case.spells(self, readings: [Reading]) -> List<Spell> {
  readings.map(reading => @spell(reading))
}

// An event deducts nothing until it has an end. Laytime itself never does.
pub fn Case.spell(self, reading: Reading) -> Spell {
  claim if not reading.is_whole() { result.to <= result.from }

  rate = if reading.label == :laytime { clock.full_rate } else { reading.rate_under(@terms) }
  Spell { from: reading.start.at, to: reading.end?.at else reading.start.at, rate }
}
