// Says whether a dispute changes the bill. A price of nothing isn't enough to say that it never
// will, since it may come to matter once others are settled. So that's only said for a reason that
// holds however they end.
import ./clock { Laytime, Minute, Spell }
import ./marks { Mark, Party }
import ./pricing { Price }
import ./reckoning { Case }

pub type Verdict = changes_bill | only_with_others | moot(Reason)

pub table Reason   | explanation: Str {
  same_count       | "Both readings count the same amount of time."
  off_the_clock    | "The clock isn't running then."
  on_demurrage     | "The allowance has run out by then, so exceptions have ended."
  covered          | "Another stoppage already takes out those minutes."
  within_allowance | "The allowance isn't used up on any reading, and there's no despatch."
  same_bill        | "The bill comes out the same whoever is right."
}

pub fn judge(case: Case, mark: Mark, price: Price) -> Verdict {
  claim (result == :changes_bill) == not price.is_nothing()

  if not price.is_nothing() { return :changes_bill }
  if not mark.is_laytime() and why_time_is_unchanged(case, mark) is some(reason) {
    return :moot(reason)
  }

  if is_always_free(case) { return :moot(:within_allowance) }
  if mark.is_laytime() and clock_of(case, :owners) == clock_of(case, :charterers) {
    return :moot(:same_count)
  }

  // With one other dispute at most, the two concessions have tried every way that it could end.
  if case.marks.count(other => other.is_in_dispute()) <= 2 {
    :moot(:same_bill)
  } else {
    :only_with_others
  }
}

// Rules out the minutes on which the two readings differ, for one reason after another.
fn why_time_is_unchanged(case: Case, mark: Mark) -> Reason? {
  (owners, charterers) = spells_of(case, mark)
  others = case.marks.filter(other => other.id != mark.id).map(other => common_ground(case, other))
  widest = widest_clock(case)
  last_exception = last_exception_ends(case)

  // No rate changes between one of these moments and the next, so each stands for its stretch.
  var moments: List<Minute> = [widest.start, owners.from, owners.to, charterers.from, charterers.to]
  for spell in others { moments.extend([spell.from, spell.to]) }

  moments.retain(at => clock.lowest_rate([owners], at) != clock.lowest_rate([charterers], at))
  if moments.is_empty() { return :same_count }
  moments.retain(at => widest.start <= at < widest.end)
  if moments.is_empty() { return :off_the_clock }
  moments.retain(at => at < last_exception)
  if moments.is_empty() { return :on_demurrage }
  moments.retain(at => clock.lowest_rate([owners, charterers], at) < clock.lowest_rate(others, at))
  if moments.is_empty() { :covered } else { none }
}

fn spells_of(case: Case, mark: Mark) -> (Spell, Spell) {
  (case.spell(mark.reading(:owners)), case.spell(mark.reading(:charterers)))
}

// What a mark takes out whoever is right about it.
fn common_ground(case: Case, mark: Mark) -> Spell {
  (one, other) = spells_of(case, mark)
  Spell {
    from: max(one.from, other.from),
    to: min(one.to, other.to),
    rate: max(one.rate, other.rate),
  }
}

fn clock_of(case: Case, party: Party) -> Laytime { case.laytime(case.readings(party)) }

fn widest_clock(case: Case) -> Laytime {
  (one, other) = (clock_of(case, :owners), clock_of(case, :charterers))
  Laytime { ..one, start: min(one.start, other.start), end: max(one.end, other.end) }
}

// The allowance lasts longest if the clock starts late and every stoppage that's claimed is
// allowed.
fn last_exception_ends(case: Case) -> Minute {
  widest = widest_clock(case)
  if not widest.exceptions_end { return widest.end }
  start = max(clock_of(case, :owners).start, clock_of(case, :charterers).start)
  claimed = case.spells(case.readings(:owners) + case.readings(:charterers))
  clock.run(Laytime { ..widest, start }, claimed).ran_out_at() else widest.end
}

fn is_always_free(case: Case) -> Bool {
  conceded = case.marks.map(mark => common_ground(case, mark))
  case.tariff.despatch == 0
    and clock.run(widest_clock(case), conceded).used <= case.tariff.allowance
}
