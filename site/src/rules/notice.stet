// When the notice of readiness takes effect, and when that starts the clock.
import ./calendar { DayMinute, Refusal }
import ./clock { Minute, last_minute }
import ./entitlement
import ./terms { Terms, minutes_in, minutes_per_day }

const noon = 12 * 60

// Both times are included, and are the same for every day.
pub data OfficeHours { opens: DayMinute, closes: DayMinute } where opens < closes

pub fn OfficeHours.new(opens: DayMinute, closes: DayMinute) -> OfficeHours {
  claim succeeds == (closes > opens)

  if closes <= opens { fail Refusal.closes_too_soon }
  OfficeHours { opens, closes }
}

// The clock starts that afternoon for a notice that takes effect by noon, or else on a later
// morning.
pub data NoonRule { afternoon: DayMinute = 13 * 60, morning: DayMinute = 8 * 60 }
  where afternoon >= noon

pub fn NoonRule.new(afternoon: DayMinute, morning: DayMinute) -> NoonRule {
  claim succeeds == (afternoon >= 12 * 60)

  if afternoon < noon { fail Refusal.before_noon }
  NoonRule { afternoon, morning }
}

// The clock starts when the notice is `due`, unless work has started it or laytime has ended.
pub data Notice { tendered: Minute, effective: Minute, due: Int }

pub fn Notice.new(terms: Terms, tendered: Minute) -> Notice {
  claim result.tendered == tendered
  claim result.effective == entitlement.takes_effect(terms, tendered)
  claim result.due == entitlement.due_start(terms, tendered)

  // The charterers never pay for time before they had notice.
  claim tendered <= result.effective <= result.due

  effective = takes_effect(terms, tendered)
  due = if not terms.has_noon_rule {
    effective + minutes_in(terms.notice)
  } else if is_by_noon(effective) {
    midnight_before(effective) + terms.noon_rule.afternoon
  } else {
    next_free_morning(terms, effective)
  }

  Notice { tendered, effective, due }
}

pub fn is_by_noon(at: Minute) -> Bool { at % minutes_per_day <= noon }

fn midnight_before(at: Minute) -> Int { at - at % minutes_per_day }

fn takes_effect(terms: Terms, tendered: Minute) -> Minute {
  claim result == entitlement.takes_effect(terms, tendered)

  hours = terms.office_hours else return tendered
  var at = tendered
  while at < last_minute {
    // No jump passes a minute at which the notice could have taken effect.
    invariant every minute in tendered..at { not entitlement.can_take_effect(terms, minute) }

    today = midnight_before(at)
    if terms.calendar.covers(at) {
      at = terms.calendar.next_change(at, last_minute)
    } else if at < today + hours.opens {
      at = min(today + hours.opens, last_minute)
    } else if at > today + hours.closes {
      at = min(today + minutes_per_day, last_minute)
    } else {
      break
    }
  }

  at
}

fn next_free_morning(terms: Terms, after: Minute) -> Int {
  spec expected =
    entitlement.free_morning(terms, (after / 1440 + 1) * 1440 + terms.noon_rule.morning)
  claim result == expected

  var morning = midnight_before(after) + minutes_per_day + terms.noon_rule.morning
  while morning <= last_minute and terms.calendar.covers(morning) {
    invariant morning >= 0 and entitlement.free_morning(terms, morning) == expected

    morning += minutes_per_day
  }

  morning
}
