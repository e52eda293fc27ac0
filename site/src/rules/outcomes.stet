// What it means for a dispute to make no difference, and why each of the page's reasons shows that.
// Nothing here is built into the page.
import ./clock { Laytime, Minute, Spell, TimeOff }
import ./counting { excepted_rate, is_used, lowest, used_by }
import ./entitlement { billed_reading }
import ./marks { Mark, Party, Reading }
import ./reckoning { Case }

// One way for all the disputes to end: each mark is read as one party or the other reads it.
pub spec fn is_outcome(readings: [Reading], case: Case) -> Bool {
  readings.size == case.marks.size and every index, mark in case.marks {
    readings[index] == billed_reading(mark, :owners)
      or readings[index] == billed_reading(mark, :charterers)
  }
}

// Two outcomes in which every other dispute ends in the same way.
pub spec fn differ_only_in(one: [Reading], other: [Reading], case: Case, id: Int) -> Bool {
  is_outcome(one, case)
    and is_outcome(other, case)
    and every index, mark in case.marks { mark.id == id or one[index] == other[index] }
}

pub spec fn makes_no_difference(case: Case, id: Int) -> Bool {
  opaque

  every one: List<Reading> {
    every other: List<Reading> {
      if differ_only_in(one, other, case, id) { case.bill_on(one) == case.bill_on(other) }
    }
  }
}

spec fn clock_with(case: Case, readings: [Reading], spells: [Spell]) -> Laytime {
  opaque

  claim result.start <= result.end

  laytime = readings.first_where(reading => reading.label == :laytime)
    else return Laytime { start: 0, end: 0, allowance: 0, exceptions_end: false }
  entitlement.clock_for(case.terms, laytime, spells, case.last_entry)
}

pub spec fn clock_in(case: Case, readings: [Reading]) -> Laytime {
  clock_with(case, readings, spells_in(case, readings))
}

// The clock that a party's reading of laytime gives, if the work is that in `spells`.
pub spec fn clock_of(case: Case, party: Party, spells: [Spell]) -> Laytime {
  clock_with(case, entitlement.readings_for(case.marks, party), spells)
}

pub spec fn spells_in(case: Case, readings: [Reading]) -> [Spell] {
  entitlement.spells_for(case.terms, readings)
}

pub spec fn spell_of(case: Case, mark: Mark, party: Party) -> Spell {
  entitlement.spell_for(case.terms, billed_reading(mark, party))
}

spec fn reader_of(mark: Mark, reading: Reading) -> Party {
  if reading == billed_reading(mark, :owners) { :owners } else { :charterers }
}

// An outcome's clock is the one that its reading of the laytime mark gives.
proof fn clock_follows_its_mark(case: Case, readings: [Reading], index: Int, party: Party) {
  require is_outcome(readings, case)
    and 0 <= index < case.marks.size
    and case.marks[index].is_laytime()
    and readings[index] == billed_reading(case.marks[index], party)

  spec clock = clock_in(case, readings)
  claim clock == clock_of(case, party, spells_in(case, readings))
  claim entitlement.time_used(case.terms, readings, case.last_entry)
    == used_by(clock, spells_in(case, readings), clock.end)
}

proof fn clock_is_one_partys(case: Case, readings: [Reading]) {
  require is_outcome(readings, case)

  spec clock = clock_in(case, readings)
  claim any party: Party { clock == clock_of(case, party, spells_in(case, readings)) }
  claim has_terms_of(clock, case)
  claim entitlement.time_used(case.terms, readings, case.last_entry)
    == used_by(clock, spells_in(case, readings), clock.end)

  if case.marks.find_where(mark => mark.is_laytime()) is some(index) {
    clock_follows_its_mark(case, readings, index, reader_of(case.marks[index], readings[index]))
  }
}

// Every outcome's clock runs within this one.
pub spec fn spans_every_clock(widest: Laytime, case: Case) -> Bool {
  has_terms_of(widest, case) and every readings: List<Reading> {
    if is_outcome(readings, case) { spans(widest, clock_in(case, readings)) }
  }
}

spec fn spans(wider: Laytime, clock: Laytime) -> Bool {
  wider.start <= clock.start and clock.end <= wider.end
}

spec fn has_terms_of(clock: Laytime, case: Case) -> Bool {
  clock.allowance == case.tariff.allowance
    and clock.exceptions_end == case.terms.exceptions_end
    and clock.time_off == entitlement.time_off_for(case.terms)
}

// Whoever is right about a mark, it takes out at least this much.
pub spec fn is_common_ground(spell: Spell, case: Case, mark: Mark) -> Bool {
  is_within(spell, spell_of(case, mark, :owners))
    and is_within(spell, spell_of(case, mark, :charterers))
}

spec fn is_within(less: Spell, more: Spell) -> Bool {
  more.from <= less.from
    and less.to <= more.to
    and more.rate <= less.rate
    and (more.is_work or not less.is_work)
}

pub spec fn is_all_common(spells: [Spell], case: Case) -> Bool {
  every spell in spells {
    any mark in case.marks { is_common_ground(spell, case, mark) }
  }
}

pub spec fn has_all_claims(spells: [Spell], case: Case) -> Bool {
  every mark in case.marks {
    spells.has(spell_of(case, mark, :owners)) and spells.has(spell_of(case, mark, :charterers))
  }
}

pub spec fn is_mix(mixed: [Spell], stoppages: [Spell], work: [Spell]) -> Bool {
  every minute: Minute {
    lowest(mixed, minute) == lowest(stoppages, minute)
      and is_used(mixed, minute) == is_used(work, minute)
  }
}

spec fn stops_no_more(less: [Spell], more: [Spell]) -> Bool {
  every minute: Minute { lowest(more, minute) <= lowest(less, minute) }
}

spec fn uses_no_more(less: [Spell], more: [Spell]) -> Bool {
  every minute: Minute { is_used(more, minute) or not is_used(less, minute) }
}

proof fn outcome_has_common_ground(case: Case, readings: [Reading], common: [Spell]) {
  require is_outcome(readings, case) and is_all_common(common, case)
  claim stops_no_more(common, spells_in(case, readings))
  claim uses_no_more(common, spells_in(case, readings))
}

proof fn outcome_is_claimed(case: Case, readings: [Reading], claimed: [Spell]) {
  require is_outcome(readings, case) and has_all_claims(claimed, case)
  claim stops_no_more(spells_in(case, readings), claimed)
  claim uses_no_more(spells_in(case, readings), claimed)

  prove every spell in spells_in(case, readings) { claimed.has(spell) }
}

proof fn more_work_starts_no_later(case: Case, less: [Spell], more: [Spell]) {
  require uses_no_more(less, more)
  claim every party: Party {
    clock_of(case, party, more).start <= clock_of(case, party, less).start
      and clock_of(case, party, more).end == clock_of(case, party, less).end
  }
}

pub proof fn claims_give_widest_clock(case: Case, widest: Laytime, claimed: [Spell]) {
  require has_all_claims(claimed, case) and has_terms_of(widest, case)
  require every party: Party { spans(widest, clock_of(case, party, claimed)) }

  claim spans_every_clock(widest, case)

  prove every readings: List<Reading> {
    if is_outcome(readings, case) { spans(widest, clock_in(case, readings)) }
  } by {
    clock_is_one_partys(case, readings)
    more_work_starts_no_later(case, spells_in(case, readings), claimed)
  }
}

// No outcome goes over the allowance, and time saved earns nothing.
pub proof fn within_allowance(
  case: Case,
  id: Int,
  widest: Laytime,
  common: [Spell],
  claimed: [Spell],
  conceded: [Spell],
) {
  require case.tariff.despatch == 0 and spans_every_clock(widest, case)
  require is_all_common(common, case) and has_all_claims(claimed, case)
  require is_mix(conceded, common, claimed)
  require used_by(widest, conceded, widest.end) <= widest.allowance
  claim makes_no_difference(case, id)

  prove every readings: List<Reading> {
    if is_outcome(readings, case) { case.bill_on(readings) == 0 }
  } by {
    outcome_has_common_ground(case, readings, common)
    outcome_is_claimed(case, readings, claimed)
    spec clock = clock_in(case, readings)
    counting.lower_rates_count_less(clock, spells_in(case, readings), widest, conceded, clock.end)
    counting.time_only_grows(widest, conceded, clock.end, widest.end)
  }
}

// Two clocks that agree with the least work and with the most agree with any in between.
proof fn clocks_agree_between(case: Case, least: [Spell], spells: [Spell], most: [Spell]) {
  require uses_no_more(least, spells) and uses_no_more(spells, most)
  require clock_of(case, :owners, least) == clock_of(case, :charterers, least)
  require clock_of(case, :owners, most) == clock_of(case, :charterers, most)
  claim clock_of(case, :owners, spells) == clock_of(case, :charterers, spells)
}

// Laytime deducts nothing itself, so only its clock matters.
pub proof fn same_clock(case: Case, mark: Mark, common: [Spell], claimed: [Spell]) {
  require case.marks.has(mark) and mark.is_laytime()
  require is_all_common(common, case) and has_all_claims(claimed, case)
  require clock_of(case, :owners, common) == clock_of(case, :charterers, common)
  require clock_of(case, :owners, claimed) == clock_of(case, :charterers, claimed)
  claim makes_no_difference(case, mark.id)

  prove every one: List<Reading> {
    every other: List<Reading> {
      if differ_only_in(one, other, case, mark.id) { case.bill_on(one) == case.bill_on(other) }
    }
  } by {
    clock_is_one_partys(case, one)
    clock_is_one_partys(case, other)
    spec clock = clock_in(case, one)
    prove every each in case.marks {
      if each.id == mark.id { each == mark }
    }

    prove every index, spell in spells_in(case, one) {
      spell == spells_in(case, other)[index]
        or is_idle(spell) and is_idle(spells_in(case, other)[index])
    }

    prove every minute: Int {
      lowest(spells_in(case, one), minute) == lowest(spells_in(case, other), minute)
    }

    prove every minute: Int {
      is_used(spells_in(case, one), minute) == is_used(spells_in(case, other), minute)
    }

    outcome_has_common_ground(case, one, common)
    outcome_is_claimed(case, one, claimed)
    clocks_agree_between(case, common, spells_in(case, one), claimed)
    more_work_starts_no_later(case, spells_in(case, one), spells_in(case, other))
    more_work_starts_no_later(case, spells_in(case, other), spells_in(case, one))
    prove clock == clock_in(case, other)
    counting.same_rates_count_the_same(
      clock,
      spells_in(case, one),
      spells_in(case, other),
      clock.end,
    )
  }
}

spec fn is_idle(spell: Spell) -> Bool { spell.rate == 100 and not spell.is_work }

// With at most one other dispute, every outcome is a party's own, or has that party conceding.
pub proof fn both_concessions_are_free(case: Case, mark: Mark) {
  require case.marks.has(mark) and mark.is_in_dispute()
  require case.marks.count(other => other.is_in_dispute()) <= 2
  require every party: Party {
    entitlement.concession(case.terms, case.marks, case.last_entry, party, mark.id) == 0
  }

  claim makes_no_difference(case, mark.id)

  if case.marks.find(mark) is some(at) {
    count_differs_at(
      case.marks,
      at,
      other => other.is_in_dispute(),
      other => other.is_in_dispute() and other.id != mark.id,
    )
  }

  prove case.marks.count(other => other.is_in_dispute() and other.id != mark.id) <= 1
  spec rival = case.marks.find_where(other => other.is_in_dispute() and other.id != mark.id)
  prove every index, other in case.marks {
    if other.is_in_dispute() and other.id != mark.id { rival == index }
  }

  prove every one: List<Reading> {
    every other: List<Reading> {
      if differ_only_in(one, other, case, mark.id) { case.bill_on(one) == case.bill_on(other) }
    }
  } by {
    spec party: Party = if rival is some(index)
        and one[index] != billed_reading(case.marks[index], :owners) {
      :charterers
    } else {
      :owners
    }

    is_own_or_conceded(case, mark, party, one)

    // The rival ends the same way in both, so the same party's two bills cover this one too.
    is_own_or_conceded(case, mark, party, other)
  }
}

proof fn is_own_or_conceded(case: Case, mark: Mark, party: Party, readings: [Reading]) {
  require case.marks.has(mark) and is_outcome(readings, case)
  require every index, other in case.marks {
    other.id == mark.id or readings[index] == billed_reading(other, party)
  }

  claim readings == entitlement.readings_for(case.marks, party)
    or readings == entitlement.readings_conceding(case.marks, party, mark.id)
}

// In every outcome, the clock has stopped by this time or exceptions have ended.
pub spec fn exceptions_are_over(case: Case, at: Int) -> Bool {
  opaque

  every readings: List<Reading> {
    if is_outcome(readings, case) { are_over_in(case, readings, at) }
  }
}

spec fn are_over_in(case: Case, readings: [Reading], at: Int) -> Bool {
  clock = clock_in(case, readings)
  at >= clock.end
    or clock.exceptions_end and used_by(clock, spells_in(case, readings), at) >= clock.allowance
}

// No outcome uses up the allowance later than a clock that starts last, with every stoppage that's
// claimed and no work that's disputed.
pub proof fn allowance_has_run_out(
  case: Case,
  late: Laytime,
  common: [Spell],
  claimed: [Spell],
  slowest: [Spell],
  at: Int,
) {
  require has_terms_of(late, case) and is_mix(slowest, claimed, common)
  require is_all_common(common, case) and has_all_claims(claimed, case)
  require every party: Party {
    clock_of(case, party, common).start <= late.start
      and clock_of(case, party, common).end <= late.end
  }

  require at >= late.end or late.exceptions_end and used_by(late, slowest, at) >= late.allowance
  claim exceptions_are_over(case, at)

  prove every readings: List<Reading> {
    if is_outcome(readings, case) { are_over_in(case, readings, at) }
  } by {
    clock_is_one_partys(case, readings)
    outcome_is_claimed(case, readings, claimed)
    more_work_starts_no_later(case, common, spells_in(case, readings))
    if at < late.end {
      counting.lower_rates_count_less(
        late,
        slowest,
        clock_in(case, readings),
        spells_in(case, readings),
        at,
      )
    }
  }
}

// Two spells leave a minute at the same rate, given the others' stoppages. That's so with only the
// others' work, and with all that's claimed.
pub spec fn agree_at(
  one: Spell,
  other: Spell,
  others: [Spell],
  claimed: [Spell],
  time_off: TimeOff,
  minute: Int,
) -> Bool {
  rate_with(one, others, others, time_off, minute)
      == rate_with(other, others, others, time_off, minute)
    and rate_with(one, others, claimed, time_off, minute)
      == rate_with(other, others, claimed, time_off, minute)
}

pub spec fn rate_with(
  spell: Spell,
  stoppages: [Spell],
  work: [Spell],
  time_off: TimeOff,
  minute: Int,
) -> Int {
  stopped = min(counting.rate_of(spell, minute), lowest(stoppages, minute))
  has_work = counting.works(spell, minute) or counting.is_used(work, minute)
  min(stopped, counting.calendar_rate(time_off, minute, has_work))
}

spec fn is_common_to_others(others: [Spell], case: Case, mark: Mark) -> Bool {
  every spell in others {
    any other in case.marks { other.id != mark.id and is_common_ground(spell, case, other) }
  }
}

spec fn gives_same_start(case: Case, mark: Mark, others: [Spell]) -> Bool {
  not case.terms.work_starts_clock or every party: Party {
    clock_of(case, party, others + [spell_of(case, mark, :owners)]).start
      == clock_of(case, party, others + [spell_of(case, mark, :charterers)]).start
  }
}

// The two readings agree on every minute in which an exception could count.
pub proof fn same_rates(
  case: Case,
  mark: Mark,
  others: [Spell],
  claimed: [Spell],
  widest: Laytime,
  last_exception: Int,
) {
  require case.marks.has(mark) and not mark.is_laytime()
  require spans_every_clock(widest, case) and exceptions_are_over(case, last_exception)
  require is_common_to_others(others, case, mark) and has_all_claims(claimed, case)
  require gives_same_start(case, mark, others)
  require every minute in widest.start..min(widest.end, last_exception) {
    agree_at(
      spell_of(case, mark, :owners),
      spell_of(case, mark, :charterers),
      others,
      claimed,
      widest.time_off,
      minute,
    )
  }

  claim makes_no_difference(case, mark.id)

  prove every one: List<Reading> {
    every other: List<Reading> {
      if differ_only_in(one, other, case, mark.id) { case.bill_on(one) == case.bill_on(other) }
    }
  } by {
    clock_is_one_partys(case, one)
    keeps_the_clock(case, mark, others, one, other)
    spec clock = clock_in(case, one)
    spec until = min(clock.end, last_exception)
    prove every minute in clock.start..until {
      excepted_rate(clock.time_off, spells_in(case, one), minute)
        == excepted_rate(clock.time_off, spells_in(case, other), minute)
    } by {
      is_no_lower(case, mark, others, claimed, one, other, minute)
      is_no_lower(case, mark, others, claimed, other, one, minute)
    }

    counting.same_rates_count_the_same(clock, spells_in(case, one), spells_in(case, other), until)
    if until < clock.end {
      spec out = max(until, clock.start)
      counting.later_stoppages_deduct_nothing(clock, spells_in(case, one), out, clock.end)
      counting.later_stoppages_deduct_nothing(clock, spells_in(case, other), out, clock.end)
    }
  }
}

// A mark's spell in an outcome.
spec fn spell_in(case: Case, mark: Mark, readings: [Reading]) -> Spell {
  is_owners = any index, each in case.marks {
    each == mark and readings.get(index) == billed_reading(mark, :owners)
  }

  spell_of(case, mark, if is_owners { :owners } else { :charterers })
}

// Both outcomes have the other marks' spells, which come to at least their common ground.
proof fn rest_is_shared(case: Case, mark: Mark, others: [Spell], one: [Reading], other: [Reading]) {
  require case.marks.has(mark) and differ_only_in(one, other, case, mark.id)
  require is_common_to_others(others, case, mark)
  claim spells_in(case, one).has(spell_in(case, mark, one))
  claim every spell in spells_in(case, one) {
    spell == spell_in(case, mark, one) or spells_in(case, other).has(spell)
  }

  claim stops_no_more(others, spells_in(case, one)) and uses_no_more(others, spells_in(case, one))

  outcome_has_common_ground(case, one, others)
}

proof fn keeps_the_clock(
  case: Case,
  mark: Mark,
  others: [Spell],
  one: [Reading],
  other: [Reading],
) {
  require case.marks.has(mark)
    and not mark.is_laytime()
    and differ_only_in(one, other, case, mark.id)
  require is_common_to_others(others, case, mark) and gives_same_start(case, mark, others)
  claim clock_in(case, one) == clock_in(case, other)

  if case.marks.find_where(each => each.is_laytime()) is some(index) {
    spec party = reader_of(case.marks[index], one[index])
    clock_follows_its_mark(case, one, index, party)
    clock_follows_its_mark(case, other, index, party)
    starts_no_sooner(case, mark, others, one, other)
    starts_no_sooner(case, mark, others, other, one)
  }
}

// Work that starts the clock in one outcome is matched, as soon or sooner, in the other.
proof fn starts_no_sooner(
  case: Case,
  mark: Mark,
  others: [Spell],
  one: [Reading],
  other: [Reading],
) {
  require case.marks.has(mark) and differ_only_in(one, other, case, mark.id)
  require is_common_to_others(others, case, mark) and gives_same_start(case, mark, others)
  claim every party: Party {
    clock_of(case, party, spells_in(case, one)).start
      >= clock_of(case, party, spells_in(case, other)).start
  }

  rest_is_shared(case, mark, others, one, other)
  rest_is_shared(case, mark, others, other, one)
  more_work_starts_no_later(case, others + [spell_in(case, mark, other)], spells_in(case, other))
  start_is_from_either(
    case,
    spells_in(case, one),
    others + [spell_in(case, mark, one)],
    spells_in(case, other),
  )
}

proof fn start_is_from_either(case: Case, spells: [Spell], one: [Spell], other: [Spell]) {
  require every spell in spells { one.has(spell) or other.has(spell) }
  claim every party: Party {
    clock_of(case, party, spells).start
      >= min(clock_of(case, party, one).start, clock_of(case, party, other).start)
  }
}

// Reading the mark the other way gives no minute a lower rate than it had.
proof fn is_no_lower(
  case: Case,
  mark: Mark,
  others: [Spell],
  claimed: [Spell],
  one: [Reading],
  other: [Reading],
  minute: Minute,
) {
  require case.marks.has(mark) and differ_only_in(one, other, case, mark.id)
  require is_common_to_others(others, case, mark) and has_all_claims(claimed, case)
  require agree_at(
    spell_of(case, mark, :owners),
    spell_of(case, mark, :charterers),
    others,
    claimed,
    entitlement.time_off_for(case.terms),
    minute,
  )

  spec time_off = entitlement.time_off_for(case.terms)
  claim excepted_rate(time_off, spells_in(case, one), minute)
    >= excepted_rate(time_off, spells_in(case, other), minute)

  rest_is_shared(case, mark, others, one, other)
  rest_is_shared(case, mark, others, other, one)
  outcome_is_claimed(case, one, claimed)
  outcome_is_claimed(case, other, claimed)
}
