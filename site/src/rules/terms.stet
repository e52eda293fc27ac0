// The contract's terms, and the bill that follows from the time used.
import json { Json }
import ./calendar { Calendar }
import ./clock { Rate, Ticks, TimeOff, full_rate }
import ./entitlement
import ./notice { NoonRule, OfficeHours }

pub const minutes_per_day = 1440
const ticks_per_day = minutes_per_day * full_rate

pub type Money = Decimal(2)
pub type Hundredths = Decimal(2)
pub type Thousandths = Decimal(3)

// These limits are far beyond any voyage, and keep every sum within 64 bits.
pub type DayRate = Money where 0 <= it <= 1_000_000, "Enter from 0 to 1,000,000 a day."
pub type Hours = Hundredths where 0 <= it <= 10_000, "Enter from 0 to 10,000 hours."
pub type Tonnes = Thousandths where 0 <= it <= 1_000_000, "Enter from 0 to 1,000,000 tonnes."

pub type TonnesPerDay = Int
  where 100 <= it <= 1_000_000, "Enter from 100 to 1,000,000 tonnes a day."

// The percentage of demurrage that the charterers keep.
pub type Commission = Hundredths
  where 0 <= it <= 10, "Enter from 0 to 10%, with up to two decimals."

// Some phones' keypads have only a comma for the decimal mark. "1,000" has too many decimals.
pub fn parse_commission(typed: Str) -> Commission? {
  figures = typed.trim().trim_suffix("%").trim().replace(",", ".")
  if figures.cut('.').1 is some(decimals) and decimals.size > 2 { return none }
  Commission.of(try Hundredths.read(figures))
}

pub table Currency | code: Str {
  usd              | "USD"
  sgd              | "SGD"
  eur              | "EUR"
}

// What a marked event is. `laytime` says when the clock runs, and the rest say how fast.
pub table Label   | title: Str         | usual_rate: Rate {
  laytime         | "Laytime"          | 100
  work            | "Cargo work"       | 100
  waiting         | "Waiting"          | 100
  rain            | "Rain"             | 0
  ship_breakdown  | "Ship's breakdown" | 0
  shore_breakdown | "Shore breakdown"  | 50
  shifting        | "Shifting"         | 0
  holiday         | "Holiday"          | 0
  strike          | "Strike"           | 50
  other           | "Other exception"  | 0
  no_exception    | "Not excepted"     | 100
}

// Whether a contract can say how much of this label's time counts.
pub fn Label.has_clause(self) -> Bool { self is not (:laytime | :no_exception) }

// It goes by the kind of event, and not by whether the contract takes any time off for it.
pub fn Label.is_stoppage(self) -> Bool { self is not (:laytime | :work | :waiting) }

pub fn Label.is_breakdown(self) -> Bool { self is :ship_breakdown | :shore_breakdown }

pub data Clause { rate: Rate, reference: Text = "" }
pub type Basis = hours | cargo

pub data Terms {
  basis: Basis = :hours,
  hours: Hours? = none,
  cargo: Tonnes? = none,
  cargo_per_day: TonnesPerDay? = none,
  // The clock starts this long after the notice takes effect, unless the noon rule applies.
  notice: Hours = 0,
  currency: Currency = :usd,
  demurrage: DayRate? = none,
  despatch: DayRate = 0,
  commission: Commission = 0,
  exceptions_end: Bool = true,
  clauses: Map<Label, Clause> = Map(),
  calendar: Calendar = Calendar {},
  // For calendar time in which cargo is worked. 0 is "even if used", and 100 is "unless used".
  used_rate: Rate = 0,
  office_hours: OfficeHours? = none,
  has_noon_rule: Bool = false,
  noon_rule: NoonRule = NoonRule {},
  work_starts_clock: Bool = false,
}

pub Terms is Json

pub fn Terms.clause(self, label: Label) -> Clause {
  if label.has_clause() and @clauses.get(label) is some(clause) { return clause }
  Clause { rate: label.usual_rate }
}

pub fn Terms.time_off(self) -> TimeOff {
  claim result == entitlement.time_off_for(self)

  TimeOff { calendar: @calendar, rate: @clause(:holiday).rate, used_rate: @used_rate }
}

pub fn Terms.counts_used_time(self) -> Bool {
  claim result == (@used_rate > entitlement.time_off_for(self).rate)

  @used_rate > @clause(:holiday).rate
}

// Hours are rounded to the nearest minute, since a diary tells the time no more finely.
pub fn minutes_in(hours: Hours) -> Int {
  claim result == entitlement.nearest(hours.units * 60, 100)

  (hours.units * 60 + 50) / 100
}

// The time allowed, or none while the terms don't give it.
pub fn Terms.allowance(self) -> Ticks? {
  claim (result is not none) == entitlement.gives_allowance(self)
  claim if result is some(ticks) { ticks == entitlement.minutes_allowed(self) * 100 }

  minutes = match @basis {
    :hours => minutes_in(try @hours)
    :cargo => {
      kilos_per_day = (try @cargo_per_day) * 1000
      ((try @cargo).units * minutes_per_day + kilos_per_day / 2) / kilos_per_day
    }
  }

  Ticks(minutes * full_rate)
}

// The terms that price a call, once they have all been entered.
pub data Tariff { allowance: Ticks, demurrage: DayRate, despatch: DayRate, commission: Commission }

pub spec fn is_tariff_of(tariff: Tariff, terms: Terms) -> Bool {
  tariff.allowance == entitlement.minutes_allowed(terms) * 100
    and terms.demurrage == tariff.demurrage
    and terms.despatch == tariff.despatch
    and terms.commission == tariff.commission
}

pub fn Terms.tariff(self) -> Tariff? {
  claim (result is not none) == entitlement.is_complete(self)
  claim if result is some(tariff) { is_tariff_of(tariff, self) }

  Tariff {
    allowance: try @allowance(),
    demurrage: try @demurrage,
    despatch: @despatch,
    commission: @commission,
  }
}

// What the charterers owe, in cents. It's negative when the owners owe despatch for time saved.
pub fn Tariff.bill(self, used: Ticks) -> Int {
  spec gross = @gross(used)
  claim result + @commission_on(gross) == gross
  claim if gross <= 0 or @commission == 0 { result == gross }

  // Commission never adds to a bill, or takes the whole of one.
  claim if gross > 0 { 0 < result <= gross }

  amount = @gross(used)
  amount - @commission_on(amount)
}

// What's kept out of a gross amount, in cents. Despatch bears none.
pub fn Tariff.commission_on(self, gross: Int) -> Int {
  claim result == if gross > 0 { entitlement.nearest(gross * @commission.units, 10_000) } else { 0 }

  if gross <= 0 { return 0 }
  (gross * @commission.units + 5000) / 10_000
}

// The bill before commission.
pub fn Tariff.gross(self, used: Ticks) -> Int {
  // Time is paid for pro rata, to the nearest cent.
  spec day_rate = if used > @allowance { @demurrage } else { @despatch }
  claim (result * 144_000 - (used - @allowance) * day_rate.units).abs() <= 72_000

  // Nobody pays for delay while they're within the allowance, or is rewarded for going over it.
  claim if used <= @allowance { result <= 0 }
  claim if used >= @allowance { result >= 0 }

  if used > @allowance { return pro_rata(used - @allowance, @demurrage) }
  -pro_rata(@allowance - used, @despatch)
}

fn pro_rata(time: Ticks, day_rate: DayRate) -> Int {
  claim result == entitlement.nearest(time * day_rate.units, 144_000)

  (time * day_rate.units + ticks_per_day / 2) / ticks_per_day
}

pub proof fn more_time_never_costs_less(tariff: Tariff, less: Ticks, more: Ticks) {
  require less <= more
  claim tariff.bill(less) <= tariff.bill(more)
}
