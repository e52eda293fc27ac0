// Says whether a dispute changes the bill. A price of nothing isn't enough to say that it never
// will, since it may come to matter once others are settled. So that's only said for a reason that
// holds however they end.
import ./clock { Laytime, Minute, Spell }
import ./counting
import ./entitlement
import ./marks { Mark, Party }
import ./outcomes
import ./pricing { Price }
import ./reckoning { Case }

pub type Verdict = changes_bill | only_with_others | needs_end | moot(Reason)

pub table Reason   | explanation: Str {
  same_count       | "Both readings count the same amount of time."
  off_the_clock    | "The clock isn't running then."
  on_demurrage     | "The allowance has run out by then, so exceptions have ended."
  covered          | "Another stoppage already takes out those minutes."
  within_allowance | "The allowance isn't used up on any reading, and there's no despatch."
  same_bill        | "The bill comes out the same whoever is right."
}

spec fn is_priced_dispute(case: Case, mark: Mark, price: Price) -> Bool {
  case.marks.has(mark) and mark.is_in_dispute() and every party: Party {
    price.concession(party)
      == entitlement.concession(case.terms, case.marks, case.last_entry, party, mark.id)
  }
}

pub fn judge(case: Case, mark: Mark, price: Price) -> Verdict {
  claim (result == :changes_bill) == not price.is_nothing()
  claim if result is :moot(_) and is_priced_dispute(case, mark, price) {
    outcomes.makes_no_difference(case, mark.id)
  }

  // Nobody is told that a dispute is worthless only because its end is missing.
  claim if result is :moot(_) {
    every party: Party {
      mark.reading(party).end is some(end) and mark.reading(party).start.at <= end.at
    }
  }

  if not price.is_nothing() { return :changes_bill }
  if not Party.all.all(party => mark.reading(party).is_whole()) { return :needs_end }
  if not mark.is_laytime() and why_time_is_unchanged(case, mark) is some(reason) {
    return :moot(reason)
  }

  if is_always_free(case) { return :moot(:within_allowance) }
  if mark.is_laytime() and clock_of(case, :owners) == clock_of(case, :charterers) {
    proof if case.marks.has(mark) { outcomes.same_clock(case, mark) }
    return :moot(:same_count)
  }

  // With one other dispute at most, the two concessions have tried every way that it could end.
  if case.marks.count(other => other.is_in_dispute()) <= 2 {
    proof if is_priced_dispute(case, mark, price) { outcomes.both_concessions_are_free(case, mark) }
    :moot(:same_bill)
  } else {
    :only_with_others
  }
}

fn why_time_is_unchanged(case: Case, mark: Mark) -> Reason? {
  claim if result is not none and case.marks.has(mark) and not mark.is_laytime() {
    outcomes.makes_no_difference(case, mark.id)
  }

  (owners, charterers) = spells_of(case, mark)
  others = case.marks.filter(other => other.id != mark.id).map(other => common_ground(case, other))
  widest = widest_clock(case)
  last_exception = last_exception_ends(case)
  reason = rule_out(owners, charterers, others, widest, last_exception)
  proof if reason is not none and case.marks.has(mark) and not mark.is_laytime() {
    outcomes.same_rates(case, mark, others, widest, last_exception)
  }

  reason
}

// Rules out the minutes on which two spells differ, for one reason after another.
fn rule_out(
  owners: Spell,
  charterers: Spell,
  others: [Spell],
  widest: Laytime,
  last_exception: Minute,
) -> Reason? {
  claim if result is not none {
    every minute in widest.start..min(widest.end, last_exception) {
      outcomes.agree_at(owners, charterers, others, minute)
    }
  }

  // No rate changes between one of these moments and the next, so each stands for its stretch.
  var moments: List<Minute> = [widest.start, owners.from, owners.to, charterers.from, charterers.to]
  for spell in others { moments.extend([spell.from, spell.to]) }
  proof outcomes.moments_stand_for_all(
    owners,
    charterers,
    others,
    moments,
    widest.start,
    min(widest.end, last_exception),
  )

  spec all = moments
  moments.retain(at => clock.lowest_rate([owners], at) != clock.lowest_rate([charterers], at))
  if moments.is_empty() { return :same_count }
  moments.retain(at => widest.start <= at < widest.end)
  if moments.is_empty() { return :off_the_clock }
  moments.retain(at => at < last_exception)
  if moments.is_empty() { return :on_demurrage }
  prove every at in all {
    moments.has(at)
      or not (widest.start <= at < min(widest.end, last_exception))
      or counting.rate_of(owners, at) == counting.rate_of(charterers, at)
  }

  prove every at in all {
    counting.lowest([owners, charterers], at)
      == min(counting.rate_of(owners, at), counting.rate_of(charterers, at))
  }

  moments.retain(at => clock.lowest_rate([owners, charterers], at) < clock.lowest_rate(others, at))
  if moments.is_empty() { :covered } else { none }
}

fn spells_of(case: Case, mark: Mark) -> (Spell, Spell) {
  (case.spell(mark.reading(:owners)), case.spell(mark.reading(:charterers)))
}

// What a mark takes out whoever is right about it.
fn common_ground(case: Case, mark: Mark) -> Spell {
  claim outcomes.is_common_ground(result, case, mark)

  (one, other) = spells_of(case, mark)
  Spell {
    from: max(one.from, other.from),
    to: min(one.to, other.to),
    rate: max(one.rate, other.rate),
  }
}

fn clock_of(case: Case, party: Party) -> Laytime {
  claim result == outcomes.clock_of(case, party)

  case.laytime(case.readings(party))
}

fn widest_clock(case: Case) -> Laytime {
  claim outcomes.spans_both_clocks(result, case)

  (one, other) = (clock_of(case, :owners), clock_of(case, :charterers))
  Laytime { ..one, start: min(one.start, other.start), end: max(one.end, other.end) }
}

// The allowance lasts longest if the clock starts late and every stoppage that's claimed is
// allowed.
fn last_exception_ends(case: Case) -> Minute {
  claim outcomes.exceptions_are_over(case, result)

  widest = widest_clock(case)
  start = max(clock_of(case, :owners).start, clock_of(case, :charterers).start)
  late = Laytime { ..widest, start }
  claimed = case.spells(case.readings(:owners) + case.readings(:charterers))
  at = if late.exceptions_end {
    clock.run(late, claimed).ran_out_at() else late.end
  } else {
    late.end
  }

  proof outcomes.allowance_has_run_out(case, late, claimed, at)
  at
}

fn is_always_free(case: Case) -> Bool {
  claim if result {
    every id: Int { outcomes.makes_no_difference(case, id) }
  }

  conceded = case.marks.map(mark => common_ground(case, mark))
  widest = widest_clock(case)
  is_free = case.tariff.despatch == 0 and clock.run(widest, conceded).used <= case.tariff.allowance
  prove every id: Int {
    if is_free { outcomes.makes_no_difference(case, id) }
  } by {
    outcomes.within_allowance(case, id, widest, conceded)
  }

  is_free
}
