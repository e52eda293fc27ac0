// What each dispute is worth. Disputes overlap, and move the moment when the allowance runs out, so
// the worth of one depends on how the others end. Each therefore has three prices.
import ./entitlement
import ./marks { Party }
import ./reckoning { Case }

// All are in cents.
pub data Price {
  // The change in a party's own bill if it gives way on this mark alone.
  if_owners_concede: Int,
  if_charterers_concede: Int,
  // Its part of the gap between the two bills, when the marks are taken in order.
  share: Int,
}

pub fn Price.concession(self, party: Party) -> Int {
  if party == :owners { @if_owners_concede } else { @if_charterers_concede }
}

pub fn Price.is_nothing(self) -> Bool {
  @if_owners_concede == 0 and @if_charterers_concede == 0 and @share == 0
}

// There's a price for each of the case's marks, in the same order.
pub data Priced { owners_bill: Int, charterers_bill: Int, prices: List<Price> }

pub spec fn is_price_of(price: Price, case: Case, index: Int) -> Bool {
  require 0 <= index < case.marks.size

  id = case.marks[index].id
  price.share == entitlement.share(case.terms, case.marks, case.last_entry, index)
    and price.if_owners_concede
      == entitlement.concession(case.terms, case.marks, case.last_entry, :owners, id)
    and price.if_charterers_concede
      == entitlement.concession(case.terms, case.marks, case.last_entry, :charterers, id)
}

pub fn price(case: Case) -> Priced {
  claim result.owners_bill == case.bill_on(entitlement.readings_for(case.marks, :owners))
  claim result.charterers_bill == case.bill_on(entitlement.readings_for(case.marks, :charterers))
  claim result.prices.size == case.marks.size
  claim every index, mark in case.marks {
    if mark.is_in_dispute() { is_price_of(result.prices[index], case, index) }
  }

  // No cent of the gap is left out or charged twice, and none is put down to an agreed mark.
  claim result.prices.sum(price => price.share) == result.owners_bill - result.charterers_bill
  claim every index, mark in case.marks {
    mark.is_in_dispute() or result.prices[index].is_nothing()
  }

  owners_bill = case.reckon(case.readings(:owners)).bill
  charterers_bill = case.reckon(case.readings(:charterers)).bill

  // Starting from the charterers' readings, one mark after another is read the owners' way.
  var readings = case.readings(:charterers), bill = charterers_bill, prices = List<Price>()
  for index, mark in case.marks {
    invariant prices.size == index and readings.size == case.marks.size
    invariant every at, other in case.marks {
      readings[at] == other.reading(if at < index { :owners } else { :charterers })
    }

    invariant bill == case.bill_on(readings)
    invariant every at in 0..index {
      if case.marks[at].is_in_dispute() { is_price_of(prices[at], case, at) }
    }

    invariant prices.sum(price => price.share) == bill - charterers_bill

    if not mark.is_in_dispute() {
      prices.push(Price { if_owners_concede: 0, if_charterers_concede: 0, share: 0 })
      continue
    }

    prove readings == entitlement.readings_up_to(case.marks, index)
    readings[index] = mark.reading(:owners)
    prove readings == entitlement.readings_up_to(case.marks, index + 1)
    next_bill = case.reckon(readings).bill
    prices.push(Price {
      if_owners_concede: bill_conceding(case, :owners, index) - owners_bill,
      if_charterers_concede: bill_conceding(case, :charterers, index) - charterers_bill,
      share: next_bill - bill,
    })

    bill = next_bill
  }

  Priced { owners_bill, charterers_bill, prices }
}

fn bill_conceding(case: Case, party: Party, index: Size) -> Int {
  require index < case.marks.size
  claim result == entitlement.bill_for(
    case.terms,
    entitlement.readings_conceding(case.marks, party, case.marks[index].id),
    case.last_entry,
  )

  var readings = case.readings(party)
  readings[index] = case.marks[index].reading(party.other())
  prove readings == entitlement.readings_conceding(case.marks, party, case.marks[index].id)
  case.reckon(readings).bill
}
