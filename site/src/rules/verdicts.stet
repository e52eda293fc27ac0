// Says whether a dispute changes the bill. A price of nothing isn't enough to say that it never
// will, since it may come to matter once others are settled. So that's only said for a reason that
// holds however they end.
import ./clock { Laytime, Minute, Rate, Spell, TimeOff }
import ./counting
import ./entitlement
import ./marks { Mark, Party }
import ./outcomes
import ./pricing { Price }
import ./reckoning { Case }

pub type Verdict = changes_bill | only_with_others | needs_end | moot(Reason)

// Where a dispute's minutes have different reasons, the last of them in this table is given.
pub table Reason   | explanation: Str {
  same_count       | "Both readings count the same amount of time."
  off_the_clock    | "The clock isn't running then."
  on_demurrage     | "The allowance has run out by then, so exceptions have ended."
  covered          | "Another stoppage already takes out those minutes."
  calendar_time    | "The contract's calendar already takes out those minutes."
  within_allowance | "The allowance isn't used up on any reading, and there's no despatch."
  same_bill        | "The bill comes out the same whoever is right."
}

spec fn is_priced_dispute(case: Case, mark: Mark, price: Price) -> Bool {
  case.marks.has(mark) and mark.is_in_dispute() and every party: Party {
    price.concession(party)
      == entitlement.concession(case.terms, case.marks, case.last_entry, party, mark.id)
  }
}

pub fn judge(case: Case, mark: Mark, price: Price) -> Verdict {
  claim (result == :changes_bill) == not price.is_nothing()
  claim if result is :moot(_) and is_priced_dispute(case, mark, price) {
    outcomes.makes_no_difference(case, mark.id)
  }

  // Nobody is told that a dispute is worthless only because its end is missing.
  claim if result is :moot(_) {
    every party: Party {
      mark.reading(party).end is some(end) and mark.reading(party).start.at <= end.at
    }
  }

  if not price.is_nothing() { return :changes_bill }
  if not Party.all.all(party => mark.reading(party).is_whole()) { return :needs_end }
  if not mark.is_laytime() and why_time_is_unchanged(case, mark) is some(reason) {
    return :moot(reason)
  }

  if is_always_free(case) { return :moot(:within_allowance) }
  if mark.is_laytime() and are_clocks_alike(case) {
    proof if case.marks.has(mark) {
      outcomes.same_clock(case, mark, all_common_ground(case), all_claims(case))
    }

    return :moot(:same_count)
  }

  // With one other dispute at most, the two concessions have tried every way that it could end.
  if case.marks.count(other => other.is_in_dispute()) <= 2 {
    proof if is_priced_dispute(case, mark, price) { outcomes.both_concessions_are_free(case, mark) }
    :moot(:same_bill)
  } else {
    :only_with_others
  }
}

fn why_time_is_unchanged(case: Case, mark: Mark) -> Reason? {
  claim if result is not none and case.marks.has(mark) and not mark.is_laytime() {
    outcomes.makes_no_difference(case, mark.id)
  }

  (owners, charterers) = spells_of(case, mark)
  others = case.marks.filter(other => other.id != mark.id).map(other => common_ground(case, other))
  if could_move_start(case, others + [owners], others + [charterers]) { return none }
  widest = widest_clock(case)
  last_exception = last_exception_ends(case)
  claimed = all_claims(case)
  reason = rule_out(owners, charterers, others, claimed, widest, last_exception)
  proof if reason is not none and case.marks.has(mark) and not mark.is_laytime() {
    outcomes.same_rates(case, mark, others, claimed, widest, last_exception)
  }

  reason
}

// Rules out the minutes on which two spells differ, a stretch at a time. The other marks come to at
// least `others`, and at most `claimed`.
fn rule_out(
  owners: Spell,
  charterers: Spell,
  others: [Spell],
  claimed: [Spell],
  widest: Laytime,
  last_exception: Minute,
) -> Reason? {
  claim if result is not none {
    every minute in widest.start..min(widest.end, last_exception) {
      outcomes.agree_at(owners, charterers, others, claimed, widest.time_off, minute)
    }
  }

  time_off = widest.time_off
  end = max(owners.to, charterers.to)
  var at = min(owners.from, charterers.from), reason = Reason.same_count
  while at < end {
    invariant every minute in widest.start..min(at, min(widest.end, last_exception)) {
      outcomes.agree_at(owners, charterers, others, claimed, time_off, minute)
    }

    one = Rates(owners, others, claimed, time_off, at)
    other = Rates(charterers, others, claimed, time_off, at)
    here: Reason = if one == other {
      :same_count
    } else if not (widest.start <= at < widest.end) {
      :off_the_clock
    } else if at >= last_exception {
      :on_demurrage
    } else if one.counted() != other.counted() {
      return none
    } else if one.stopped == other.stopped {
      :covered
    } else {
      :calendar_time
    }

    if Int(here) > Int(reason) { reason = here }
    var next = if at < widest.start { min(widest.start, end) } else { end }
    next = clock.next_change([owners, charterers], at, next)
    next = clock.next_change(others, at, next)
    next = clock.next_change(claimed, at, next)
    next = time_off.calendar.next_change(at, next)
    proof counting.nothing_changes(others, at, next)
    at = next
  }

  reason
}

// A minute's rate on one reading of a mark: by itself, and with the other stoppages that are sure.
// Then the most that the calendar lets it count, with the work that's sure and with all that's
// claimed.
data Rates { own: Rate, stopped: Rate, with_least_work: Rate, with_most_work: Rate }

fn Rates.new(
  spell: Spell,
  others: [Spell],
  claimed: [Spell],
  time_off: TimeOff,
  at: Minute,
) -> Rates {
  claim result.counted().0 == outcomes.rate_with(spell, others, others, time_off, at)
  claim result.counted().1 == outcomes.rate_with(spell, others, claimed, time_off, at)

  own = clock.lowest_rate([spell], at)
  with_own_work = time_off.rate_at(at, [spell])
  Rates {
    own,
    stopped: min(own, clock.lowest_rate(others, at)),
    with_least_work: max(with_own_work, time_off.rate_at(at, others)),
    with_most_work: max(with_own_work, time_off.rate_at(at, claimed)),
  }
}

fn Rates.counted(self) -> (Rate, Rate) {
  (min(@stopped, @with_least_work), min(@stopped, @with_most_work))
}

fn spells_of(case: Case, mark: Mark) -> (Spell, Spell) {
  (case.spell(mark.reading(:owners)), case.spell(mark.reading(:charterers)))
}

// What a mark takes out, or uses, whoever is right about it.
fn common_ground(case: Case, mark: Mark) -> Spell {
  claim outcomes.is_common_ground(result, case, mark)

  (one, other) = spells_of(case, mark)
  Spell {
    from: max(one.from, other.from),
    to: min(one.to, other.to),
    rate: max(one.rate, other.rate),
    is_work: one.is_work and other.is_work,
  }
}

fn all_common_ground(case: Case) -> List<Spell> {
  claim outcomes.is_all_common(result, case)

  case.marks.map(mark => common_ground(case, mark))
}

fn all_claims(case: Case) -> List<Spell> {
  claim outcomes.has_all_claims(result, case)

  case.spells(case.readings(:owners) + case.readings(:charterers))
}

// Stoppages take time off and work adds it, so the extremes take each from a different list.
fn mix(stoppages: [Spell], work: [Spell]) -> List<Spell> {
  claim outcomes.is_mix(result, stoppages, work)

  stoppages
      .filter(spell => spell.rate < clock.full_rate)
      .map(spell => Spell { ..spell, is_work: false })
    + work.filter(spell => spell.is_work).map(spell => Spell { ..spell, rate: clock.full_rate })
}

// The clocks that the two readings of laytime give, if the work is that in `spells`.
fn clocks_with(case: Case, spells: [Spell]) -> (Laytime, Laytime) {
  claim result.0 == outcomes.clock_of(case, :owners, spells)
  claim result.1 == outcomes.clock_of(case, :charterers, spells)

  (case.laytime(case.readings(:owners), spells), case.laytime(case.readings(:charterers), spells))
}

// Disputed work may start one clock and not the other, so they're compared with and without it.
fn are_clocks_alike(case: Case) -> Bool {
  (soonest, latest) =
    (clocks_with(case, all_claims(case)), clocks_with(case, all_common_ground(case)))
  soonest.0 == soonest.1 and latest.0 == latest.1
}

fn could_move_start(case: Case, one: [Spell], other: [Spell]) -> Bool {
  case.terms.work_starts_clock and clocks_with(case, one) != clocks_with(case, other)
}

fn widest_clock(case: Case) -> Laytime {
  claim outcomes.spans_every_clock(result, case)

  claimed = all_claims(case)
  (one, other) = clocks_with(case, claimed)
  widest = Laytime { ..one, start: min(one.start, other.start), end: max(one.end, other.end) }
  proof outcomes.claims_give_widest_clock(case, widest, claimed)
  widest
}

// The allowance lasts longest if the clock starts late, every stoppage that's claimed is allowed,
// and no work that's disputed is.
fn last_exception_ends(case: Case) -> Minute {
  claim outcomes.exceptions_are_over(case, result)

  widest = widest_clock(case)
  (common, claimed) = (all_common_ground(case), all_claims(case))
  (one, other) = clocks_with(case, common)
  late = Laytime { ..widest, start: max(one.start, other.start) }
  slowest = mix(claimed, common)
  at = if late.exceptions_end {
    clock.run(late, slowest).ran_out_at() else late.end
  } else {
    late.end
  }

  proof outcomes.allowance_has_run_out(case, late, common, claimed, slowest, at)
  at
}

fn is_always_free(case: Case) -> Bool {
  claim if result {
    every id: Int { outcomes.makes_no_difference(case, id) }
  }

  (common, claimed) = (all_common_ground(case), all_claims(case))
  conceded = mix(common, claimed)
  widest = widest_clock(case)
  is_free = case.tariff.despatch == 0 and clock.run(widest, conceded).used <= case.tariff.allowance
  prove every id: Int {
    if is_free { outcomes.makes_no_difference(case, id) }
  } by {
    outcomes.within_allowance(case, id, widest, common, claimed, conceded)
  }

  is_free
}
