// Turns the marks into a run of the clock and a bill, for either party or any mix of the two.
import ./calendar
import ./clock { Laytime, Minute, Run, Spell }
import ./counting
import ./entitlement
import ./marks { Mark, Party, Reading }
import ./notice { Notice }
import ./terms { Tariff, Terms }

// All that a bill depends on. Laytime that has no end yet runs to `last_entry`.
pub type Case {
  pub readonly terms: Terms,
  pub readonly tariff: Tariff,
  pub readonly marks: List<Mark>,
  pub readonly last_entry: Minute,
}
  claim terms.is_tariff_of(@tariff, @terms)
  claim entitlement.are_distinct(@marks) and @marks.any(mark => mark.is_laytime())

// There's nothing to price until the terms are known and laytime has been marked.
pub fn Case.of(terms: Terms, marks: [Mark], last_entry: Minute) -> Case? {
  proved require entitlement.are_distinct(marks)
  claim (result is not none)
    == (entitlement.is_complete(terms) and marks.any(mark => mark.is_laytime()))
  claim if result is some(case) {
    identical(case.terms, terms) and case.marks == marks and case.last_entry == last_entry
  }

  if not marks.any(mark => mark.is_laytime()) { return none }
  Case { terms, tariff: try terms.tariff(), marks, last_entry }
}

// The amounts are in cents. `gross` and `bill` are negative for despatch.
pub data Reckoning { run: Run, gross: Int, commission: Int, bill: Int }

pub fn Case.readings(self, party: Party) -> List<Reading> {
  claim result == entitlement.readings_for(@marks, party)

  @marks.map(mark => mark.reading(party))
}

pub spec fn Case.bill_on(self, readings: [Reading]) -> Int {
  entitlement.bill_for(@terms, readings, @last_entry)
}

// The time, the bill and each stretch of the clock are what these readings call for.
pub spec fn Case.is_reckoned(self, reckoning: Reckoning, readings: [Reading]) -> Bool {
  run = reckoning.run
  run.used == entitlement.time_used(@terms, readings, @last_entry)
    and reckoning.gross == entitlement.gross_for(@terms, readings, @last_entry)
    and reckoning.commission == entitlement.commission_for(@terms, reckoning.gross)
    and reckoning.bill == @bill_on(readings)
    and readings.first_where(reading => reading.label == :laytime) is some(laytime)
    and run.laytime == entitlement.clock_for(
      @terms,
      laytime,
      entitlement.spells_for(@terms, readings),
      @last_entry,
    )
    and counting.tiles(run.stretches, run.laytime.start, run.laytime.end)
    and every stretch in run.stretches {
      counting.is_true(stretch, run.laytime, entitlement.spells_for(@terms, readings))
    }
}

// Nobody pays more for calendar time than the Holiday clause gives, unless their own reading has
// cargo work then, or exceptions have ended.
pub proof fn idle_calendar_time_is_excepted(
  case: Case,
  reckoning: Reckoning,
  readings: [Reading],
  minute: Minute,
) {
  require case.is_reckoned(reckoning, readings)
    and calendar.is_calendar_time(case.terms.calendar, minute)

  spec is_worked = any reading in readings {
    reading.label == :work and reading.end is some(end) and reading.start.at <= minute < end.at
  }

  spec used =
    counting.used_by(reckoning.run.laytime, entitlement.spells_for(case.terms, readings), minute)
  spec have_ended = case.terms.exceptions_end and used >= case.tariff.allowance
  claim every stretch in reckoning.run.stretches {
    if stretch.from <= minute < stretch.to and stretch.rate > case.terms.clause(:holiday).rate {
      is_worked or have_ended
    }
  }
}

pub fn Case.reckon(self, readings: [Reading]) -> Reckoning {
  claim result.run.used
    == counting.used_by(result.run.laytime, @spells(readings), result.run.laytime.end)
  claim result.run.laytime.allowance == @tariff.allowance
  claim result.run.laytime.exceptions_end == @terms.exceptions_end
  claim result.bill == @tariff.bill(result.run.used)
  claim @is_reckoned(result, readings)

  spells = @spells(readings)
  run = clock.run(@laytime(readings, spells), spells)
  gross = @tariff.gross(run.used)
  Reckoning { run, gross, commission: @tariff.commission_on(gross), bill: @tariff.bill(run.used) }
}

// The clock that the laytime reading gives, if the work is that in `spells`.
pub fn Case.laytime(self, readings: [Reading], spells: [Spell]) -> Laytime {
  claim readings.first_where(reading => reading.label == :laytime) is some(reading)
    and result == entitlement.clock_for(@terms, reading, spells, @last_entry)

  reading = laytime_in(readings)
  end = reading.end?.at else @last_entry
  latest = min(Notice(@terms, reading.start.at).due, end)
  start = if @terms.work_starts_clock {
    clock.first_used(spells, reading.start.at, latest)
  } else {
    latest
  }

  Laytime {
    start,
    end,
    allowance: @tariff.allowance,
    exceptions_end: @terms.exceptions_end,
    time_off: @terms.time_off(),
  }
}

pub fn Case.notice(self, party: Party) -> Notice {
  Notice(@terms, laytime_in(@readings(party)).start.at)
}

fn laytime_in(readings: [Reading]) -> read Reading {
  readings.first_where(reading => reading.label == :laytime) else panic("a case has a laytime mark")
}

pub fn Case.spells(self, readings: [Reading]) -> List<Spell> {
  claim result == entitlement.spells_for(@terms, readings)

  readings.map(reading => @spell(reading))
}

// An event deducts nothing until it has an end. Laytime itself never does.
pub fn Case.spell(self, reading: Reading) -> Spell {
  claim result == entitlement.spell_for(@terms, reading)
  claim if not reading.is_whole() { result.to <= result.from }

  rate = if reading.label == :laytime { clock.full_rate } else { reading.rate_under(@terms) }
  Spell {
    from: reading.start.at,
    to: reading.end?.at else reading.start.at,
    rate,
    is_work: reading.label == :work,
  }
}
