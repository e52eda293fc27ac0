// The rules of counting, stated a minute at a time. Nothing here is built into the page: the clock
// works in whole stretches, and is proved to agree with these definitions.
import ./calendar
import ./clock { Laytime, Spell, Stretch, TimeOff }

spec fn covers(spell: Spell, minute: Int) -> Bool { spell.from <= minute < spell.to }

pub spec fn rate_of(spell: Spell, minute: Int) -> Int {
  if covers(spell, minute) { spell.rate } else { 100 }
}

// The lowest rate of the spells that cover a minute. With none, it counts in full.
pub spec fn lowest(spells: [Spell], minute: Int) -> Int {
  claim 0 <= result <= 100
  claim every spell in spells {
    if covers(spell, minute) { result <= spell.rate }
  }

  claim result == 100 or any spell in spells { covers(spell, minute) and result == spell.rate }

  last = spells.last() else return 100
  earlier = lowest(spells[..spells.size - 1], minute)
  if covers(last, minute) { min(earlier, last.rate) } else { earlier }
}

pub spec fn works(spell: Spell, minute: Int) -> Bool { spell.is_work and covers(spell, minute) }

pub spec fn is_used(spells: [Spell], minute: Int) -> Bool {
  any spell in spells { works(spell, minute) }
}

pub spec fn first_used(spells: [Spell], from: Int, limit: Int) -> Int {
  decreases limit - from
  claim min(from, limit) <= result <= limit
  claim result == limit or is_used(spells, result)
  claim every minute in from..result { not is_used(spells, minute) }

  if from >= limit { return limit }
  if is_used(spells, from) { from } else { first_used(spells, from + 1, limit) }
}

// The most that the calendar lets a minute count.
pub spec fn calendar_rate(time_off: TimeOff, minute: Int, has_work: Bool) -> Int {
  if not calendar.is_calendar_time(time_off.calendar, minute) { return 100 }
  if has_work { max(time_off.rate, time_off.used_rate) } else { time_off.rate }
}

// The rate of a minute while exceptions last.
pub spec fn excepted_rate(time_off: TimeOff, spells: [Spell], minute: Int) -> Int {
  min(lowest(spells, minute), calendar_rate(time_off, minute, is_used(spells, minute)))
}

// The rate of a minute that begins with `used` already counted.
pub spec fn rate_at(laytime: Laytime, spells: [Spell], minute: Int, used: Int) -> Int {
  if laytime.exceptions_end and used >= laytime.allowance { return 100 }
  excepted_rate(laytime.time_off, spells, minute)
}

// The time counted before `moment`, which takes in each minute once.
pub spec fn used_by(laytime: Laytime, spells: [Spell], moment: Int) -> Int {
  claim 0 <= result <= 100 * max(0, moment - laytime.start)

  if moment <= laytime.start { return 0 }
  before = used_by(laytime, spells, moment - 1)
  before + rate_at(laytime, spells, moment - 1, before)
}

// The stretches go from `start` to `end`, with no gap and no overlap.
pub spec fn tiles(stretches: [Stretch], start: Int, end: Int) -> Bool {
  if stretches.is_empty() { return start == end }
  stretches[0].from == start
    and stretches[stretches.size - 1].to == end
    and every i in 1..stretches.size { stretches[i - 1].to == stretches[i].from }
}

// A stretch gives the right running total, and the right rate for each of its minutes.
pub spec fn is_true(stretch: Stretch, laytime: Laytime, spells: [Spell]) -> Bool {
  stretch.used_before == used_by(laytime, spells, stretch.from)
    and every minute in stretch.from..stretch.to {
      stretch.rate == rate_at(laytime, spells, minute, used_by(laytime, spells, minute))
    }
}

// Between one edge of a spell and the next, each minute goes as the first does.
pub proof fn nothing_changes(spells: [Spell], from: Int, to: Int) {
  require every spell in spells { not (from < spell.from < to or from < spell.to < to) }
  claim every minute in from..to { lowest(spells, minute) == lowest(spells, from) }
  claim every minute in from..to { is_used(spells, minute) == is_used(spells, from) }
}

// Counting a stretch all at once comes to the same as counting its minutes.
pub proof fn steady(laytime: Laytime, spells: [Spell], stretch: Stretch, moment: Int) {
  require laytime.start <= stretch.from <= moment <= stretch.to
  require stretch.used_before == used_by(laytime, spells, stretch.from)
  require every minute in stretch.from..stretch.to {
    stretch.rate == rate_at(
      laytime,
      spells,
      minute,
      stretch.used_before + (minute - stretch.from) * stretch.rate,
    )
  }

  claim used_by(laytime, spells, moment)
    == stretch.used_before + (moment - stretch.from) * stretch.rate
  claim every minute in stretch.from..moment {
    stretch.rate == rate_at(laytime, spells, minute, used_by(laytime, spells, minute))
  }

  if moment > stretch.from { steady(laytime, spells, stretch, moment - 1) }
}

// Once the allowance has run out under "once on demurrage", no stoppage deducts anything.
pub proof fn later_stoppages_deduct_nothing(
  laytime: Laytime,
  spells: [Spell],
  out: Int,
  moment: Int,
) {
  require laytime.exceptions_end and laytime.start <= out <= moment
  require used_by(laytime, spells, out) >= laytime.allowance
  claim used_by(laytime, spells, moment) == used_by(laytime, spells, out) + 100 * (moment - out)

  if moment > out {
    later_stoppages_deduct_nothing(laytime, spells, out, moment - 1)
  }
}

// Marking more stoppages never adds to the time used, even where it moves the allowance's end.
pub proof fn stoppages_never_add_time(laytime: Laytime, few: [Spell], many: [Spell], moment: Int) {
  require every spell in few { many.has(spell) }
  require every spell in many { not spell.is_work or few.has(spell) }
  claim used_by(laytime, many, moment) <= used_by(laytime, few, moment)

  if moment > laytime.start { stoppages_never_add_time(laytime, few, many, moment - 1) }
}

// Marking a stoppage twice deducts no more than marking it once, and the order doesn't matter.
pub proof fn nothing_is_deducted_twice(laytime: Laytime, some_spells: [Spell], others: [Spell]) {
  require every spell in some_spells { others.has(spell) }
  require every spell in others { some_spells.has(spell) }
  claim used_by(laytime, some_spells, laytime.end) == used_by(laytime, others, laytime.end)

  // Each list has all of the other's stoppages, so neither can count more time.
  stoppages_never_add_time(laytime, some_spells, others, laytime.end)

  // The same, the other way round.
  stoppages_never_add_time(laytime, others, some_spells, laytime.end)
}

pub proof fn time_only_grows(laytime: Laytime, spells: [Spell], earlier: Int, later: Int) {
  require earlier <= later
  decreases later - earlier
  claim used_by(laytime, spells, earlier) <= used_by(laytime, spells, later)

  if earlier < later { time_only_grows(laytime, spells, earlier, later - 1) }
}

// A clock that starts no sooner, and never runs at a higher rate, has used no more.
pub proof fn lower_rates_count_less(
  slow: Laytime,
  low: [Spell],
  fast: Laytime,
  high: [Spell],
  moment: Int,
) {
  require fast.start <= slow.start
  require slow.allowance == fast.allowance and slow.exceptions_end == fast.exceptions_end
  require every minute in slow.start..moment {
    excepted_rate(slow.time_off, low, minute) <= excepted_rate(fast.time_off, high, minute)
  }

  claim used_by(slow, low, moment) <= used_by(fast, high, moment)

  if moment > slow.start { lower_rates_count_less(slow, low, fast, high, moment - 1) }
}

pub proof fn same_rates_count_the_same(
  laytime: Laytime,
  one: [Spell],
  other: [Spell],
  moment: Int,
) {
  require every minute in laytime.start..moment {
    excepted_rate(laytime.time_off, one, minute) == excepted_rate(laytime.time_off, other, minute)
  }

  claim used_by(laytime, one, moment) == used_by(laytime, other, moment)
}
