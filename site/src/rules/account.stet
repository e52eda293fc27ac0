// Everything that follows from a call. The page and the statement both show this, so they agree.
import ../reading/diary { Diary }
import ./calendar
import ./call { Call }
import ./clock { Minute }
import ./counting
import ./entitlement
import ./flagged_ends { FlaggedEnd }
import ./marks { Mark, Party, Reading }
import ./outcomes
import ./pricing { Price }
import ./queries { Query }
import ./reckoning { Case, Reckoning }
import ./terms { Terms }
import ./verdicts { Verdict }

pub data Issue { mark: Mark, price: Price, verdict: Verdict }

// `issues` has the disputes that are still open, in order of time.
pub data Figures { case: Case, owners: Reckoning, charterers: Reckoning, issues: List<Issue> }

pub fn Figures.of(self, party: Party) -> read Reckoning {
  if party == :owners { @owners } else { @charterers }
}

pub fn Figures.gap(self) -> Int {
  claim @charterers.bill + result == @owners.bill

  @owners.bill - @charterers.bill
}

// It does even where the bill is so small that the commission comes to nothing.
pub fn Figures.bears_commission(self, party: Party) -> Bool {
  @case.terms.commission > 0 and @of(party).bill > 0
}

pub fn Figures.issue(self, mark_id: Int) -> read Issue? {
  @issues.first_where(issue => issue.mark.id == mark_id)
}

// Other files can't make or change one of these, so they can't call a total final by themselves.
pub type Account {
  pub readonly call: Call,
  pub readonly suggestions: List<Reading>,
  pub readonly queries: List<Query>,
  pub readonly flagged_ends: List<FlaggedEnd>,
  pub readonly figures: Figures?,
  pub readonly is_final: Bool,
}
  claim (@figures is not none) == (entitlement.is_complete(@call.terms) and @call.has_laytime())
  claim if @figures is some(figures) { are_figures_of(figures, @call) and has_every_issue(figures) }
  claim if @figures is some(figures) {
    every issue in figures.issues {
      every party: Party {
        issue.price.concession(party) == entitlement.concession(
          @call.terms, @call.marks, figures.case.last_entry, party, issue.mark.id,
        )
      }
    }
  }
  claim if @figures is some(figures) {
    every party: Party { loses_only_commission(figures.of(party), @call.terms) }
  }
  claim @is_final == @queries.is_empty()
  claim if @is_final { @figures is not none }
  claim if @is_final {
    every mark in @call.marks {
      every party: Party { mark.reading(party).is_whole() }
    }
  }
  claim if @is_final {
    every event in @suggestions { event.end is not none }
  }

// The figures are those of this call's own terms and marks, which they have in order of time.
spec fn are_figures_of(figures: Figures, call: Call) -> Bool {
  case = figures.case
  identical(case.terms, call.terms)
    and is_permutation(case.marks, call.marks)
    and (every i in 1..case.marks.size {
      case.marks[i - 1].starts_at() <= case.marks[i].starts_at()
    })
    and every party: Party {
      readings = entitlement.readings_for(call.marks, party)
      case.is_reckoned(figures.of(party), entitlement.readings_for(case.marks, party))
        and figures.of(party).run.used
          == entitlement.time_used(call.terms, readings, case.last_entry)
        and figures.of(party).bill == entitlement.bill_for(call.terms, readings, case.last_entry)
    }
}

// No cent goes missing between the gross amount and the bill. Nothing comes off despatch, or off
// any bill at 0%.
spec fn loses_only_commission(reckoning: Reckoning, terms: Terms) -> Bool {
  reckoning.bill + reckoning.commission == reckoning.gross
    and (reckoning.bill > 0) == (reckoning.gross > 0)
    and if reckoning.gross <= 0 or terms.commission == 0 { reckoning.bill == reckoning.gross }
}

// Each open dispute is there once, with its own price, and their shares make up the gap.
spec fn has_every_issue(figures: Figures) -> Bool {
  case = figures.case
  figures.issues.map(issue => issue.mark) == case.marks.filter(mark => mark.is_in_dispute())
    and figures.issues.sum(issue => issue.price.share)
      == figures.owners.bill - figures.charterers.bill
    and every issue in figures.issues { is_issue_of(issue, case) }
}

spec fn is_issue_of(issue: Issue, case: Case) -> Bool {
  (any index, mark in case.marks {
    mark == issue.mark and pricing.is_price_of(issue.price, case, index)
  })
    and (issue.verdict == :changes_bill)
      == (issue.price != Price { if_owners_concede: 0, if_charterers_concede: 0, share: 0 })
    and if issue.verdict is :moot(_) { outcomes.makes_no_difference(case, issue.mark.id) }
}

// A party is billed for work in a minute of calendar time that goes on up to a restart. If the work
// had to start again, it must have stopped, and perhaps before that minute.
spec fn charges_unseen_break(call: Call, diary: Diary, mark: Mark, party: Party) -> Bool {
  spell = entitlement.spell_for(call.terms, entitlement.billed_reading(mark, party))
  any restart in diary.restarts {
    restart.at <= spell.to and any minute in 0..restart.at {
      counting.works(spell, minute) and calendar.is_calendar_time(call.terms.calendar, minute)
    }
  }
}

// A party's Holiday mark covers a minute that its own bill takes to be used.
spec fn hides_used_time(call: Call, mark: Mark, party: Party) -> Bool {
  reading = entitlement.billed_reading(mark, party)
  spells = entitlement.spells_for(call.terms, entitlement.readings_for(call.marks, party))
  reading.label == :holiday
    and reading.end is some(end)
    and any minute in reading.start.at..end.at { counting.is_used(spells, minute) }
}

// The diary and its events are passed in, since reading them again at every change would be slow.
pub fn Account.new(call: Call, diary: Diary, events: [Reading]) -> Account {
  claim identical(result.call, call)
  claim result.suggestions == events.filter(event => not call.has_dealt_with(event, events))
  claim result.queries == queries.raise(call, diary, events, result.suggestions)
  claim result.is_final == queries.are_answered(call, diary, events, result.suggestions)
  claim if result.figures is some(figures) and diary.phrases.last() is some(last) {
    figures.case.last_entry == last.at
  }

  // No final total has a typed time that's in doubt, even in a reading that has been conceded.
  claim if result.is_final {
    every mark in call.marks {
      every party: Party {
        reading = mark.stated_by(party)
        not (reading.is_in_doubt and (reading.start.is_typed or reading.end?.is_typed == true))
      }
    }
  }

  // While used time counts for more, no final total charges a break or hides work unconfirmed.
  claim if result.is_final and call.terms.used_rate > entitlement.time_off_for(call.terms).rate {
    every mark in call.marks {
      every party: Party {
        mark.is_used_time_confirmed
          or not charges_unseen_break(call, diary, mark, party)
            and not hides_used_time(call, mark, party)
      }
    }
  }

  suggestions = call.suggestions(events)
  raised = queries.raise(call, diary, events, suggestions)
  marks = call.marks.sorted_by(mark => mark.starts_at())
  last_entry: Minute = diary.phrases.last()?.at else 0
  case = Case.of(call.terms, marks, last_entry)
  prove every mark in call.marks {
    every party: Party {
      if call.terms.used_rate > entitlement.time_off_for(call.terms).rate
          and not mark.is_used_time_confirmed
          and charges_unseen_break(call, diary, mark, party) {
        queries.needs_confirming(mark, call, diary)
      }
    }
  }

  proof entitlement.sorting_changes_no_figure(call.terms, call.marks, marks, last_entry)
  Account {
    call,
    suggestions,
    is_final: raised.is_empty(),
    queries: raised,
    flagged_ends: flagged_ends.find(marks, diary.phrases),
    figures: case.map(known => figures_of(known)),
  }
}

fn figures_of(case: Case) -> Figures {
  claim identical(result.case, case) and has_every_issue(result)
  claim every party: Party {
    case.is_reckoned(result.of(party), entitlement.readings_for(case.marks, party))
  }

  prices = pricing.price(case).prices
  var issues = List<Issue>()
  for index, mark in case.marks {
    invariant issues.map(issue => issue.mark)
      == case.marks[..index].filter(other => other.is_in_dispute())
    invariant issues.sum(issue => issue.price.share) == prices[..index].sum(price => price.share)

    if mark.is_in_dispute() {
      issues.push(Issue {
        mark,
        price: prices[index],
        verdict: verdicts.judge(case, mark, prices[index]),
      })
    }
  }

  Figures {
    case,
    owners: case.reckon(case.readings(:owners)),
    charterers: case.reckon(case.readings(:charterers)),
    issues,
  }
}
