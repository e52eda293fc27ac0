// The allowed-time clock. It knows nothing of diaries or parties, only of spells and a calendar.
import ./calendar { Calendar }
import ./counting { used_by }

// A minute of the port's local time, counted from the start of 1970. The limit is in 2103.
pub type Minute = Int where 0 <= it <= 70_000_000

pub const last_minute: Minute = 70_000_000

// The percentage of a minute that counts against the allowance.
pub type Rate = Int where 0 <= it <= 100

pub const full_rate = 100

// Counted time is kept in hundredths of a minute, so that no rate ever has to be rounded.
pub type Ticks = Int where 0 <= it <= 7_000_000_000

// A spell covers the minutes from `from` up to, but not including, `to`.
pub data Spell { from: Minute, to: Minute, rate: Rate, is_work: Bool = false }

// Calendar time counts at `rate`, or at `used_rate` if that's higher and a spell of work covers it.
pub data TimeOff { calendar: Calendar = Calendar {}, rate: Rate = 0, used_rate: Rate = 0 }

pub fn TimeOff.rate_at(self, minute: Minute, spells: [Spell]) -> Rate {
  claim result == counting.calendar_rate(self, minute, counting.is_used(spells, minute))

  if not @calendar.covers(minute) { return full_rate }
  if @used_rate > @rate and is_used(spells, minute) { @used_rate } else { @rate }
}

pub fn is_used(spells: [Spell], minute: Minute) -> Bool {
  claim result == counting.is_used(spells, minute)

  spells.any(spell => spell.is_work and spell.from <= minute < spell.to)
}

// The first used minute from `from` on, or else `limit`.
pub fn first_used(spells: [Spell], from: Minute, limit: Minute) -> Minute {
  claim result == counting.first_used(spells, from, limit)

  var first = limit
  for spell in spells {
    start = max(spell.from, from)
    if spell.is_work and start < spell.to { first = min(first, start) }
  }

  first
}

// When the clock runs, and for how long it may. `exceptions_end` is the contract's "once on
// demurrage, always on demurrage".
pub data Laytime {
  start: Minute,
  end: Minute,
  allowance: Ticks,
  exceptions_end: Bool,
  time_off: TimeOff = TimeOff {},
} where start <= end

// Some minutes that all count at one rate.
pub data Stretch { from: Minute, to: Minute, rate: Rate, used_before: Ticks } where from < to

pub fn Stretch.counted(self) -> Int { (@to - @from) * @rate }

pub data Run { laytime: Laytime, stretches: List<Stretch>, used: Ticks }

pub fn run(laytime: Laytime, spells: [Spell]) -> Run {
  claim result.laytime == laytime
  claim result.used == used_by(laytime, spells, laytime.end)
  claim result.used == result.stretches.sum(stretch => stretch.counted())
  claim counting.tiles(result.stretches, laytime.start, laytime.end)
  claim every stretch in result.stretches { counting.is_true(stretch, laytime, spells) }

  var stretches = List<Stretch>(), at = laytime.start, used: Ticks = 0
  while at < laytime.end {
    // The running total is always what counting minute by minute would have reached.
    invariant laytime.start <= at <= laytime.end and used == used_by(laytime, spells, at)

    stretch = next_stretch(laytime, spells, at, used)
    proof counting.steady(laytime, spells, stretch, stretch.to)
    used += stretch.counted()
    at = stretch.to
    stretches.push(stretch)
  }

  Run { laytime, stretches, used }
}

// A stretch ends where a spell or calendar time starts or stops, and also where the allowance runs
// out.
fn next_stretch(laytime: Laytime, spells: [Spell], from: Minute, used: Ticks) -> Stretch {
  require from < laytime.end

  left = laytime.allowance - used
  if left <= 0 and laytime.exceptions_end {
    return Stretch { from, to: laytime.end, rate: full_rate, used_before: used }
  }

  rate = min(lowest_rate(spells, from), laytime.time_off.rate_at(from, spells))
  var to = laytime.time_off.calendar.next_change(from, next_change(spells, from, laytime.end))
  if left > 0 and rate > 0 { to = min(to, from + left.ceil_div(rate)) }
  Stretch { from, to, rate, used_before: used }
}

pub fn lowest_rate(spells: [Spell], minute: Minute) -> Rate {
  claim result == counting.lowest(spells, minute)

  var lowest: Rate = full_rate
  for spell in spells {
    if spell.from <= minute < spell.to { lowest = min(lowest, spell.rate) }
  }

  lowest
}

// The first time after `after` at which a spell starts or stops, or else `limit`.
pub fn next_change(spells: [Spell], after: Minute, limit: Minute) -> Minute {
  require after < limit
  claim after < result <= limit
  claim every spell in spells {
    not (after < spell.from < result or after < spell.to < result)
  }

  var next = limit
  for spell in spells {
    if spell.from > after { next = min(next, spell.from) }
    if spell.to > after { next = min(next, spell.to) }
  }

  next
}

// The time used up to a moment, which may be before the clock starts or after it stops.
pub fn Run.used_at(self, moment: Minute) -> Int {
  stretch = @stretches.last_where(stretch => stretch.from <= moment) else return 0
  stretch.used_before + (min(moment, stretch.to) - stretch.from) * stretch.rate
}

// The end of the minute in which the allowance ran out, if it did.
pub fn Run.ran_out_at(self) -> Minute? {
  if @used < @laytime.allowance { return none }
  @stretches.first_where(stretch => @is_over(stretch))?.from else @laytime.end
}

pub fn Run.is_over(self, stretch: Stretch) -> Bool { stretch.used_before >= @laytime.allowance }
