// What it means for a dispute to make no difference, and why each of the page's reasons shows that.
// Nothing here is built into the page.
import ./clock { Laytime, Spell, TimeOff }
import ./counting { lowest, used_by }
import ./entitlement { billed_reading }
import ./marks { Mark, Party, Reading }
import ./reckoning { Case }

// One way for all the disputes to end: each mark is read as one party or the other reads it.
pub spec fn is_outcome(readings: [Reading], case: Case) -> Bool {
  readings.size == case.marks.size and every index, mark in case.marks {
    readings[index] == billed_reading(mark, :owners)
      or readings[index] == billed_reading(mark, :charterers)
  }
}

// Two outcomes in which every other dispute ends in the same way.
pub spec fn differ_only_in(one: [Reading], other: [Reading], case: Case, id: Int) -> Bool {
  is_outcome(one, case)
    and is_outcome(other, case)
    and every index, mark in case.marks { mark.id == id or one[index] == other[index] }
}

pub spec fn makes_no_difference(case: Case, id: Int) -> Bool {
  opaque

  every one: List<Reading> {
    every other: List<Reading> {
      if differ_only_in(one, other, case, id) { case.bill_on(one) == case.bill_on(other) }
    }
  }
}

spec fn clock_with(case: Case, readings: [Reading], spells: [Spell]) -> Laytime {
  opaque

  laytime = readings.first_where(reading => reading.label == :laytime)
    else return Laytime { start: 0, end: 0, allowance: 0, exceptions_end: false }
  entitlement.clock_for(case.terms, laytime, spells, case.last_entry)
}

pub spec fn clock_in(case: Case, readings: [Reading]) -> Laytime {
  clock_with(case, readings, spells_in(case, readings))
}

// The clock that a party's reading of laytime gives, if the work is that in `spells`.
pub spec fn clock_of(case: Case, party: Party, spells: [Spell]) -> Laytime {
  clock_with(case, entitlement.readings_for(case.marks, party), spells)
}

pub spec fn spells_in(case: Case, readings: [Reading]) -> [Spell] {
  entitlement.spells_for(case.terms, readings)
}

pub spec fn spell_of(case: Case, mark: Mark, party: Party) -> Spell {
  entitlement.spell_for(case.terms, billed_reading(mark, party))
}

// An outcome's clock is the one that its reading of the laytime mark gives.
proof fn clock_follows_its_mark(case: Case, readings: [Reading], index: Int) {
  require is_outcome(readings, case)
    and 0 <= index < case.marks.size
    and case.marks[index].is_laytime()

  spec clock = clock_in(case, readings)
  claim clock == entitlement.clock_for(
    case.terms,
    readings[index],
    spells_in(case, readings),
    case.last_entry,
  )
  claim entitlement.time_used(case.terms, readings, case.last_entry)
    == used_by(clock, spells_in(case, readings), clock.end)
}

proof fn clock_is_one_partys(case: Case, readings: [Reading]) {
  require is_outcome(readings, case)

  spec clock = clock_in(case, readings)
  claim any party: Party { clock == clock_of(case, party, spells_in(case, readings)) }
  claim clock.allowance == case.tariff.allowance
    and clock.exceptions_end == case.terms.exceptions_end
  claim entitlement.time_used(case.terms, readings, case.last_entry)
    == used_by(clock, spells_in(case, readings), clock.end)

  if case.marks.find_where(mark => mark.is_laytime()) is some(index) {
    clock_follows_its_mark(case, readings, index)
    clock_follows_its_mark(case, entitlement.readings_for(case.marks, :owners), index)
    clock_follows_its_mark(case, entitlement.readings_for(case.marks, :charterers), index)
  }
}

// Every outcome's clock runs within this one.
pub spec fn spans_every_clock(widest: Laytime, case: Case) -> Bool {
  has_terms_of(widest, case) and every readings: List<Reading> {
    if is_outcome(readings, case) {
      widest.start <= clock_in(case, readings).start and clock_in(case, readings).end <= widest.end
    }
  }
}

spec fn has_terms_of(clock: Laytime, case: Case) -> Bool {
  clock.allowance == case.tariff.allowance
    and clock.exceptions_end == case.terms.exceptions_end
    and clock.time_off == entitlement.time_off_for(case.terms)
}

// Whoever is right about a mark, it takes out at least this much.
pub spec fn is_common_ground(spell: Spell, case: Case, mark: Mark) -> Bool {
  is_within(spell, spell_of(case, mark, :owners))
    and is_within(spell, spell_of(case, mark, :charterers))
}

spec fn is_within(less: Spell, more: Spell) -> Bool {
  more.from <= less.from and less.to <= more.to and more.rate <= less.rate
}

// No outcome goes over the allowance, and time saved earns nothing.
pub proof fn within_allowance(case: Case, id: Int, widest: Laytime, conceded: [Spell]) {
  require case.tariff.despatch == 0 and spans_every_clock(widest, case)
  require every spell in conceded {
    any mark in case.marks { is_common_ground(spell, case, mark) }
  }

  require used_by(widest, conceded, widest.end) <= widest.allowance
  claim makes_no_difference(case, id)

  prove every readings: List<Reading> {
    if is_outcome(readings, case) { case.bill_on(readings) == 0 }
  } by {
    clock_is_one_partys(case, readings)
    spec clock = clock_in(case, readings)
    counting.lower_rates_count_less(clock, spells_in(case, readings), widest, conceded, clock.end)
    counting.time_only_grows(widest, conceded, clock.end, widest.end)
  }
}

// Laytime deducts nothing itself, so only its clock matters.
pub proof fn same_clock(case: Case, mark: Mark, common: [Spell], claimed: [Spell]) {
  require case.marks.has(mark) and mark.is_laytime()
  require clock_of(case, :owners, common) == clock_of(case, :charterers, common)
  require clock_of(case, :owners, claimed) == clock_of(case, :charterers, claimed)
  claim makes_no_difference(case, mark.id)

  prove every one: List<Reading> {
    every other: List<Reading> {
      if differ_only_in(one, other, case, mark.id) { case.bill_on(one) == case.bill_on(other) }
    }
  } by {
    clock_is_one_partys(case, one)
    clock_is_one_partys(case, other)
    spec clock = clock_in(case, one)
    prove every each in case.marks {
      if each.id == mark.id { each == mark }
    }

    prove every index, spell in spells_in(case, one) {
      spell == spells_in(case, other)[index]
        or spell.rate == 100 and spells_in(case, other)[index].rate == 100
    }

    prove every minute: Int {
      lowest(spells_in(case, one), minute) == lowest(spells_in(case, other), minute)
    }

    counting.same_rates_count_the_same(
      clock,
      spells_in(case, one),
      spells_in(case, other),
      clock.end,
    )
  }
}

// With at most one other dispute, every outcome is a party's own, or has that party conceding.
pub proof fn both_concessions_are_free(case: Case, mark: Mark) {
  require case.marks.has(mark) and mark.is_in_dispute()
  require case.marks.count(other => other.is_in_dispute()) <= 2
  require every party: Party {
    entitlement.concession(case.terms, case.marks, case.last_entry, party, mark.id) == 0
  }

  claim makes_no_difference(case, mark.id)

  if case.marks.find(mark) is some(at) {
    count_differs_at(
      case.marks,
      at,
      other => other.is_in_dispute(),
      other => other.is_in_dispute() and other.id != mark.id,
    )
  }

  prove case.marks.count(other => other.is_in_dispute() and other.id != mark.id) <= 1
  spec rival = case.marks.find_where(other => other.is_in_dispute() and other.id != mark.id)
  prove every index, other in case.marks {
    if other.is_in_dispute() and other.id != mark.id { rival == index }
  }

  prove every one: List<Reading> {
    every other: List<Reading> {
      if differ_only_in(one, other, case, mark.id) { case.bill_on(one) == case.bill_on(other) }
    }
  } by {
    spec party: Party = if rival is some(index)
        and one[index] != billed_reading(case.marks[index], :owners) {
      :charterers
    } else {
      :owners
    }

    is_own_or_conceded(case, mark, party, one)

    // The rival ends the same way in both, so the same party's two bills cover this one too.
    is_own_or_conceded(case, mark, party, other)
  }
}

proof fn is_own_or_conceded(case: Case, mark: Mark, party: Party, readings: [Reading]) {
  require case.marks.has(mark) and is_outcome(readings, case)
  require every index, other in case.marks {
    other.id == mark.id or readings[index] == billed_reading(other, party)
  }

  claim readings == entitlement.readings_for(case.marks, party)
    or readings == entitlement.readings_conceding(case.marks, party, mark.id)
}

// In every outcome, the clock has stopped by this time or exceptions have ended.
pub spec fn exceptions_are_over(case: Case, at: Int) -> Bool {
  opaque

  every readings: List<Reading> {
    if is_outcome(readings, case) { are_over_in(case, readings, at) }
  }
}

spec fn are_over_in(case: Case, readings: [Reading], at: Int) -> Bool {
  clock = clock_in(case, readings)
  at >= clock.end
    or clock.exceptions_end and used_by(clock, spells_in(case, readings), at) >= clock.allowance
}

// No outcome uses up the allowance later than a clock that starts last and allows every claim.
pub proof fn allowance_has_run_out(case: Case, late: Laytime, claimed: [Spell], at: Int) {
  require late.allowance == case.tariff.allowance
    and late.exceptions_end == case.terms.exceptions_end
  require every party: Party {
    clock_of(case, party, claimed).start <= late.start
      and clock_of(case, party, claimed).end <= late.end
  }

  require at >= late.end
    or late.exceptions_end
      and used_by(late, claimed, at) >= late.allowance
      and every mark in case.marks {
        claimed.has(spell_of(case, mark, :owners))
          and claimed.has(spell_of(case, mark, :charterers))
      }

  claim exceptions_are_over(case, at)

  prove every readings: List<Reading> {
    if is_outcome(readings, case) { are_over_in(case, readings, at) }
  } by {
    clock_is_one_partys(case, readings)
    if at < late.end {
      counting.lower_rates_count_less(
        late,
        claimed,
        clock_in(case, readings),
        spells_in(case, readings),
        at,
      )
    }
  }
}

// Two spells leave a minute at the same rate, given the others' stoppages. That's so with only the
// others' work, and with all that's claimed.
pub spec fn agree_at(
  one: Spell,
  other: Spell,
  others: [Spell],
  claimed: [Spell],
  time_off: TimeOff,
  minute: Int,
) -> Bool {
  rate_with(one, others, others, time_off, minute)
      == rate_with(other, others, others, time_off, minute)
    and rate_with(one, others, claimed, time_off, minute)
      == rate_with(other, others, claimed, time_off, minute)
}

spec fn rate_with(
  spell: Spell,
  stoppages: [Spell],
  work: [Spell],
  time_off: TimeOff,
  minute: Int,
) -> Int {
  stopped = min(counting.rate_of(spell, minute), lowest(stoppages, minute))
  has_work = counting.works(spell, minute) or counting.is_used(work, minute)
  min(stopped, counting.calendar_rate(time_off, minute, has_work))
}

// The two readings agree on every minute in which an exception could count.
pub proof fn same_rates(
  case: Case,
  mark: Mark,
  others: [Spell],
  claimed: [Spell],
  widest: Laytime,
  last_exception: Int,
) {
  require case.marks.has(mark) and not mark.is_laytime()
  require spans_every_clock(widest, case) and exceptions_are_over(case, last_exception)
  require every spell in others {
    any other in case.marks { other.id != mark.id and is_common_ground(spell, case, other) }
  }

  require every minute in widest.start..min(widest.end, last_exception) {
    agree_at(
      spell_of(case, mark, :owners),
      spell_of(case, mark, :charterers),
      others,
      claimed,
      widest.time_off,
      minute,
    )
  }

  claim makes_no_difference(case, mark.id)

  prove every one: List<Reading> {
    every other: List<Reading> {
      if differ_only_in(one, other, case, mark.id) { case.bill_on(one) == case.bill_on(other) }
    }
  } by {
    clock_is_one_partys(case, one)
    if case.marks.find_where(each => each.is_laytime()) is some(index) {
      clock_follows_its_mark(case, one, index)
      clock_follows_its_mark(case, other, index)
    }

    spec clock = clock_in(case, one)
    prove clock == clock_in(case, other)
    spec until = min(clock.end, last_exception)
    prove every minute in clock.start..until {
      lowest(spells_in(case, one), minute) == lowest(spells_in(case, other), minute)
    } by {
      is_no_lower(case, mark, others, claimed, one, other, minute)
      is_no_lower(case, mark, others, claimed, other, one, minute)
    }

    counting.same_rates_count_the_same(clock, spells_in(case, one), spells_in(case, other), until)
    if until < clock.end {
      spec out = max(until, clock.start)
      counting.later_stoppages_deduct_nothing(clock, spells_in(case, one), out, clock.end)
      counting.later_stoppages_deduct_nothing(clock, spells_in(case, other), out, clock.end)
    }
  }
}

// Reading the mark the other way gives no minute a lower rate than it had.
proof fn is_no_lower(
  case: Case,
  mark: Mark,
  others: [Spell],
  claimed: [Spell],
  one: [Reading],
  other: [Reading],
  minute: Int,
) {
  require case.marks.has(mark) and differ_only_in(one, other, case, mark.id)
  require every spell in others {
    any each in case.marks { each.id != mark.id and is_common_ground(spell, case, each) }
  }

  require agree_at(
    spell_of(case, mark, :owners),
    spell_of(case, mark, :charterers),
    others,
    claimed,
    entitlement.time_off_for(case.terms),
    minute,
  )
  claim lowest(spells_in(case, one), minute) >= lowest(spells_in(case, other), minute)

  // The other marks take out at least their common ground, however they end.
  prove lowest(spells_in(case, other), minute) <= lowest(others, minute)
}
