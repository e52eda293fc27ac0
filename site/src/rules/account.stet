// Everything that follows from a call. The page and the statement both show this, so they agree.
import ../reading/diary { Diary }
import ./call { Call }
import ./clock { Minute }
import ./entitlement
import ./marks { Mark, Party, Reading }
import ./pricing { Price }
import ./queries { Query }
import ./reckoning { Case, Reckoning }
import ./verdicts { Verdict }

pub data Issue { mark: Mark, price: Price, verdict: Verdict }

// `issues` has the disputes that are still open, in order of time.
pub data Figures { case: Case, owners: Reckoning, charterers: Reckoning, issues: List<Issue> }

pub fn Figures.of(self, party: Party) -> read Reckoning {
  if party == :owners { @owners } else { @charterers }
}

pub fn Figures.gap(self) -> Int { @owners.bill - @charterers.bill }

pub fn Figures.issue(self, mark_id: Int) -> read Issue? {
  @issues.first_where(issue => issue.mark.id == mark_id)
}

// Other files can't make or change one of these, so they can't call a total final by themselves.
pub type Account {
  pub readonly call: Call,
  pub readonly suggestions: List<Reading>,
  pub readonly queries: List<Query>,
  pub readonly figures: Figures?,
  pub readonly is_final: Bool,
}
  claim (@figures is not none) == (entitlement.is_complete(@call.terms) and @call.has_laytime())
  claim if @figures is some(figures) { are_figures_of(figures, @call) }
  claim @is_final == @queries.is_empty()
  claim if @is_final {
    every mark in @call.marks {
      every party: Party { mark.reading(party).is_whole() }
    }
  }
  claim if @is_final {
    every event in @suggestions { event.end is not none }
  }

// The figures are those of this call's own terms and marks, which they have in order of time.
spec fn are_figures_of(figures: Figures, call: Call) -> Bool {
  case = figures.case
  identical(case.terms, call.terms)
    and is_permutation(case.marks, call.marks)
    and (every i in 1..case.marks.size {
      case.marks[i - 1].starts_at() <= case.marks[i].starts_at()
    })
    and every party: Party {
      readings = entitlement.readings_for(call.marks, party)
      figures.of(party).run.used == entitlement.time_used(call.terms, readings, case.last_entry)
        and figures.of(party).bill == entitlement.bill_for(call.terms, readings, case.last_entry)
    }
}

// The diary and its events are passed in, since reading them again at every change would be slow.
pub fn Account.new(call: Call, diary: Diary, events: [Reading]) -> Account {
  claim identical(result.call, call)
  claim if result.figures is some(figures) and diary.phrases.last() is some(last) {
    figures.case.last_entry == last.at
  }

  suggestions = call.suggestions(events)
  raised = queries.raise(call, diary, suggestions)
  marks = call.marks.sorted_by(mark => mark.starts_at())
  last_entry: Minute = diary.phrases.last()?.at else 0
  case = Case.of(call.terms, marks, last_entry)
  prove every party: Party {
    entitlement.time_used(call.terms, entitlement.readings_for(call.marks, party), last_entry)
      == entitlement.time_used(call.terms, entitlement.readings_for(marks, party), last_entry)
  } by {
    entitlement.order_is_ignored(call.terms, call.marks, marks, _ => party, last_entry)
  }

  Account {
    call,
    suggestions,
    is_final: raised.is_empty(),
    queries: raised,
    figures: case.map(known => figures_of(known)),
  }
}

fn figures_of(case: Case) -> Figures {
  claim identical(result.case, case)
  claim every party: Party { result.of(party) == case.reckon(case.readings(party)) }

  prices = pricing.price(case).prices
  var issues = List<Issue>()
  for index, mark in case.marks {
    if mark.is_in_dispute() {
      issues.push(Issue {
        mark,
        price: prices[index],
        verdict: verdicts.judge(case, mark, prices[index]),
      })
    }
  }

  Figures {
    case,
    owners: case.reckon(case.readings(:owners)),
    charterers: case.reckon(case.readings(:charterers)),
    issues,
  }
}
