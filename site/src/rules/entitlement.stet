// What a call's terms and marks mean for the bill, as README.md gives it. Nothing here is built
// into the page. The code is proved to agree with it, so it mustn't use the code's own sums.
import ./calendar { is_calendar_time }
import ./clock { Laytime, Minute, Rate, Spell, TimeOff, last_minute }
import ./counting
import ./marks { Mark, Party, Reading }
import ./terms { Terms }

// To the nearest whole number, with a half going up.
pub spec fn nearest(amount: Int, unit: Int) -> Int {
  require amount >= 0 and unit > 0
  claim -unit < 2 * (result * unit - amount) <= unit

  (2 * amount + unit) / (2 * unit)
}

pub spec fn gives_allowance(terms: Terms) -> Bool {
  match terms.basis {
    :hours => terms.hours is not none
    :cargo => terms.cargo is not none and terms.cargo_per_day is not none
  }
}

pub spec fn is_complete(terms: Terms) -> Bool {
  gives_allowance(terms) and terms.demurrage is not none
}

// Hours are kept in hundredths, and cargo in kilos.
pub spec fn minutes_allowed(terms: Terms) -> Int {
  claim 0 <= result <= 14_400_000

  match (terms.basis, terms.hours, terms.cargo, terms.cargo_per_day) {
    (:hours, some(hours), _, _) => nearest(hours.units * 60, 100)
    (:cargo, _, some(cargo), some(per_day)) => nearest(cargo.units * 24 * 60, per_day * 1000)
    else => 0
  }
}

// Calendar time counts as the Holiday clause says, which is usually not at all.
pub spec fn time_off_for(terms: Terms) -> TimeOff {
  rate = if terms.clauses.get(:holiday) is some(clause) { clause.rate } else { 0 }
  TimeOff { calendar: terms.calendar, rate, used_rate: terms.used_rate }
}

// With office hours, a notice waits for a minute that's within them and isn't calendar time.
pub spec fn takes_effect(terms: Terms, from: Int) -> Int {
  decreases last_minute - from
  claim from <= result <= max(from, last_minute)
  claim result >= last_minute or can_take_effect(terms, result)
  claim every minute in from..result { not can_take_effect(terms, minute) }

  if from >= last_minute or can_take_effect(terms, from) {
    from
  } else {
    takes_effect(terms, from + 1)
  }
}

pub spec fn can_take_effect(terms: Terms, minute: Int) -> Bool {
  hours = terms.office_hours else return true
  hours.opens <= minute % 1440 <= hours.closes and not is_calendar_time(terms.calendar, minute)
}

// This morning, or the same time on the first day after it that isn't calendar time then.
pub spec fn free_morning(terms: Terms, morning: Int) -> Int {
  decreases last_minute + 1440 - morning
  claim result >= morning

  if morning > last_minute or not is_calendar_time(terms.calendar, morning) { return morning }
  free_morning(terms, morning + 1440)
}

// The hours of notice run straight on, or else the noon rule applies.
pub spec fn due_start(terms: Terms, tendered: Minute) -> Int {
  opaque

  claim result >= takes_effect(terms, tendered)

  effective = takes_effect(terms, tendered)
  if not terms.has_noon_rule { return effective + nearest(terms.notice.units * 60, 100) }
  day = effective / 1440
  if effective <= day * 1440 + 720 { return day * 1440 + terms.noon_rule.afternoon }
  free_morning(terms, (day + 1) * 1440 + terms.noon_rule.morning)
}

// The clock starts when it's due, unless laytime has ended by then or work starts it sooner.
pub spec fn clock_for(
  terms: Terms,
  laytime: Reading,
  spells: [Spell],
  last_entry: Minute,
) -> Laytime {
  end = if laytime.end is some(last) { last.at } else { last_entry }
  latest = min(due_start(terms, laytime.start.at), end)
  Laytime {
    start: if terms.work_starts_clock {
      counting.first_used(spells, laytime.start.at, latest)
    } else {
      latest
    },
    end,
    allowance: minutes_allowed(terms) * 100,
    exceptions_end: terms.exceptions_end,
    time_off: time_off_for(terms),
  }
}

// A mark's own rate comes first, then the contract's clause, and then the label's usual rate.
pub spec fn rate_for(terms: Terms, reading: Reading) -> Rate {
  if reading.label == :laytime { return 100 }
  if reading.rate is some(own) { return own }
  if reading.label == :no_exception { return 100 }
  if terms.clauses.get(reading.label) is some(clause) {
    clause.rate
  } else {
    reading.label.usual_rate
  }
}

// An event that has no end covers no minutes.
pub spec fn spell_for(terms: Terms, reading: Reading) -> Spell {
  to = if reading.end is some(end) { end.at } else { reading.start.at }
  Spell {
    from: reading.start.at,
    to,
    rate: rate_for(terms, reading),
    is_work: reading.label == :work,
  }
}

pub spec fn spells_for(terms: Terms, readings: [Reading]) -> [Spell] {
  readings.map(reading => spell_for(terms, reading))
}

// In hundredths of a minute, counted a minute at a time.
pub spec fn time_used(terms: Terms, readings: [Reading], last_entry: Minute) -> Int {
  opaque

  laytime = readings.first_where(reading => reading.label == :laytime) else return 0
  clock = clock_for(terms, laytime, spells_for(terms, readings), last_entry)
  counting.used_by(clock, spells_for(terms, readings), clock.end)
}

// In cents before commission, and negative for despatch.
pub spec fn charge_for(terms: Terms, used: Int) -> Int {
  opaque

  over = used - minutes_allowed(terms) * 100
  if over <= 0 { return -nearest(-over * terms.despatch.units, 24 * 60 * 100) }
  if terms.demurrage is some(rate) { nearest(over * rate.units, 24 * 60 * 100) } else { 0 }
}

pub spec fn gross_for(terms: Terms, readings: [Reading], last_entry: Minute) -> Int {
  charge_for(terms, time_used(terms, readings, last_entry))
}

// Only demurrage bears it. The percentage is kept in hundredths.
pub spec fn commission_for(terms: Terms, gross: Int) -> Int {
  opaque

  claim if gross > 0 and terms.commission > 0 { 0 <= result < gross } else { result == 0 }

  if gross > 0 { nearest(gross * terms.commission.units, 100 * 100) } else { 0 }
}

pub spec fn bill_for(terms: Terms, readings: [Reading], last_entry: Minute) -> Int {
  gross = gross_for(terms, readings, last_entry)
  gross - commission_for(terms, gross)
}

// A party is billed on what it says, unless the dispute has been settled for the other.
pub spec fn billed_reading(mark: Mark, party: Party) -> Reading {
  match mark.position {
    :agreed(reading) => reading
    :disputed(dispute) => match dispute.settled_for else party {
      :owners => dispute.owners
      :charterers => dispute.charterers
    }
  }
}

pub spec fn readings_for(marks: [Mark], party: Party) -> [Reading] {
  marks.map(mark => billed_reading(mark, party))
}

// Whose reading of a mark is billed to a party that gives way on the mark with this id alone.
pub spec fn conceding(mark: Mark, party: Party, id: Int) -> Party {
  if mark.id != id { party } else if party == :owners { :charterers } else { :owners }
}

pub spec fn readings_conceding(marks: [Mark], party: Party, id: Int) -> [Reading] {
  marks.map(mark => billed_reading(mark, conceding(mark, party, id)))
}

// How far that moves the party's own bill.
pub spec fn concession(
  terms: Terms,
  marks: [Mark],
  last_entry: Minute,
  party: Party,
  id: Int,
) -> Int {
  bill_for(terms, readings_conceding(marks, party, id), last_entry)
    - bill_for(terms, readings_for(marks, party), last_entry)
}

// The first `count` marks as the owners read them, and the rest as the charterers do.
pub spec fn readings_up_to(marks: [Mark], count: Int) -> [Reading] {
  require 0 <= count <= marks.size

  readings_for(marks[..count], :owners) + readings_for(marks[count..], :charterers)
}

// How far the bill moves as one more mark goes the owners' way.
pub spec fn share(terms: Terms, marks: [Mark], last_entry: Minute, index: Int) -> Int {
  require 0 <= index < marks.size

  bill_for(terms, readings_up_to(marks, index + 1), last_entry)
    - bill_for(terms, readings_up_to(marks, index), last_entry)
}

// No two marks share an id, and at most one says when laytime runs.
pub spec fn are_distinct(marks: [Mark]) -> Bool {
  marks.all_distinct(mark => mark.id) and marks.count(mark => mark.is_laytime()) <= 1
}

// Only cargo work can add time, by using the calendar's or by starting the clock.
pub proof fn marking_a_stoppage_adds_no_time(
  terms: Terms,
  readings: [Reading],
  added: Reading,
  last_entry: Minute,
) {
  require added.label is not (:work | :laytime)
  claim time_used(terms, readings + [added], last_entry) <= time_used(terms, readings, last_entry)

  spec few = spells_for(terms, readings)
  spec many = spells_for(terms, readings + [added])
  prove many == few + [spell_for(terms, added)]

  if readings.first_where(reading => reading.label == :laytime) is some(laytime) {
    spec clock = clock_for(terms, laytime, few, last_entry)
    counting.stoppages_never_add_time(clock, few, many, clock.end)
  }
}

// Without the calendar's terms, the clock starts when the hours of notice are up, and only the
// marks slow it, whatever the used rate is.
pub proof fn plain_terms_need_no_calendar(
  terms: Terms,
  laytime: Reading,
  spells: [Spell],
  last_entry: Minute,
) {
  require terms.calendar.weekly is none and terms.calendar.holidays.is_empty()
  require terms.office_hours is none and not terms.has_noon_rule and not terms.work_starts_clock

  spec clock = clock_for(terms, laytime, spells, last_entry)
  claim clock.start == min(laytime.start.at + nearest(terms.notice.units * 60, 100), clock.end)
  claim every minute: Int {
    counting.excepted_rate(clock.time_off, spells, minute) == counting.lowest(spells, minute)
  }
}

// The bill doesn't depend on the order in which the events were marked.
pub proof fn order_is_ignored(
  terms: Terms,
  marks: [Mark],
  shuffled: [Mark],
  reader: fn(Mark) -> Party,
  last_entry: Minute,
) {
  require is_permutation(marks, shuffled) and are_distinct(marks)

  spec one = marks.map(mark => billed_reading(mark, reader(mark)))
  spec other = shuffled.map(mark => billed_reading(mark, reader(mark)))
  claim time_used(terms, one, last_entry) == time_used(terms, other, last_entry)

  prove every a in marks {
    every b in marks {
      if a.is_laytime() and b.is_laytime() { a == b }
    }
  }

  prove every reading in one { other.has(reading) }
  prove every reading in other { one.has(reading) }

  prove one.first_where(reading => reading.label == :laytime)
    == other.first_where(reading => reading.label == :laytime)
  if one.first_where(reading => reading.label == :laytime) is some(laytime) {
    prove every minute: Int {
      counting.is_used(spells_for(terms, one), minute)
        == counting.is_used(spells_for(terms, other), minute)
    }

    counting.nothing_is_deducted_twice(
      clock_for(terms, laytime, spells_for(terms, one), last_entry),
      spells_for(terms, one),
      spells_for(terms, other),
    )
  }
}

pub proof fn sorting_changes_no_figure(
  terms: Terms,
  marks: [Mark],
  sorted: [Mark],
  last_entry: Minute,
) {
  require is_permutation(marks, sorted) and are_distinct(marks)
  claim every party: Party {
    time_used(terms, readings_for(marks, party), last_entry)
      == time_used(terms, readings_for(sorted, party), last_entry)
  } by {
    order_is_ignored(terms, marks, sorted, _ => party, last_entry)
  }

  claim every party: Party {
    every id: Int {
      time_used(terms, readings_conceding(marks, party, id), last_entry)
        == time_used(terms, readings_conceding(sorted, party, id), last_entry)
    }
  } by {
    order_is_ignored(terms, marks, sorted, mark => conceding(mark, party, id), last_entry)
  }
}
