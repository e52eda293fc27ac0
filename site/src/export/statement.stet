// What the statement says. The preview and each kind of file only lay this out.
import ../explain
import ../rules/account { Account, Figures, Issue }
import ../rules/clock { full_rate }
import ../rules/flagged_ends { FlaggedEnd }
import ../rules/marks { Anchor, Mark, Party, Reading }
import ../rules/reckoning { Case }
import ../rules/terms { Currency, Terms }
import ../time_sheet
import ../wording

// `lead` is a figure that goes before the value, and stands out.
pub data Fact { name: Text, lead: Text = "", value: Text = "" }
pub data Entry { title: Text = "", facts: List<Fact> }
pub data Section { title: Text, note: Text = "", entries: List<Entry> }
pub data Sheet { party: Party, lines: List<time_sheet.Line> }

pub data Statement {
  title: Text,
  subtitle: Text,
  is_final: Bool,
  standing: Text,
  sections: List<Section>,
  sheets: List<Sheet>,
}

spec fn has_comments(entry: Entry, mark: Mark) -> Bool {
  opaque

  entry.title == explain.title(mark) and every comment in mark.comments {
    any fact in entry.facts {
      fact.name == "Comment" and fact.value == "{comment.author()}: {comment.text}"
    }
  }
}

spec fn lists_comments(section: Section, mark: Mark) -> Bool {
  any entry in section.entries { has_comments(entry, mark) }
}

spec fn has_prices(entry: Entry, issue: Issue, currency: Currency) -> Bool {
  opaque

  entry.facts.size >= 4
    and entry.facts[0].lead == "{explain.verdict_title(issue.verdict)}."
    and entry.facts[1]
      == Fact { name: "Share of gap", lead: wording.money(issue.price.share, currency) }
    and entry.facts[2].name == "If owners concede"
    and entry.facts[2].value
      == "{currency.code} {wording.change(issue.price.if_owners_concede)} on their bill"
    and entry.facts[3].name == "If charterers concede"
    and entry.facts[3].value
      == "{currency.code} {wording.change(issue.price.if_charterers_concede)} on their bill"
}

// Every open dispute is there once, in order, with its verdict, its three prices and its comments.
spec fn has_disputes(section: Section, figures: Figures) -> Bool {
  section.title == "Disputed passages"
    and section.entries.size == figures.issues.size
    and every index, issue in figures.issues {
      has_prices(section.entries[index], issue, figures.case.terms.currency)
        and has_comments(section.entries[index], issue.mark)
    }
}

// Both bills and the gap are there, and each is called provisional unless it's final.
spec fn has_bills(entry: Entry, figures: Figures, is_final: Bool) -> Bool {
  opaque

  currency = figures.case.terms.currency
  caveat = if is_final { "" } else { " (provisional)" }
  entry.facts.size == 3
    and entry.facts[0].name == "Owners' reading"
    and entry.facts[0].lead == "{wording.money(figures.owners.bill.abs(), currency)}{caveat}. "
    and entry.facts[0].value.starts_with(explain.who_pays(figures.owners.bill))
    and entry.facts[1].name == "Charterers' reading"
    and entry.facts[1].lead == "{wording.money(figures.charterers.bill.abs(), currency)}{caveat}. "
    and entry.facts[1].value.starts_with(explain.who_pays(figures.charterers.bill))
    and entry.facts[2].lead == "{wording.money(figures.gap().abs(), currency)}{caveat}. "
}

// A party's gross amount, commission and net amount, which is called provisional unless it's final.
spec fn has_deduction(entry: Entry, figures: Figures, party: Party, is_final: Bool) -> Bool {
  opaque

  (reckoning, currency) = (figures.of(party), figures.case.terms.currency)
  caveat = if is_final { "" } else { " (provisional)" }
  entry.title == "{party.title}' reading"
    and entry.facts.size == 3
    and entry.facts[0]
      == Fact { name: "Gross amount", value: wording.money(reckoning.gross, currency) }
    and entry.facts[1]
      == Fact { name: "Less commission", value: wording.money(reckoning.commission, currency) }
    and entry.facts[2]
      == Fact { name: "Net amount", lead: "{wording.money(reckoning.bill, currency)}{caveat}" }
}

spec fn has_fact(sections: [Section], title: Str, name: Str, value: Str) -> Bool {
  any section in sections {
    section.title == title and any entry in section.entries {
      any given in entry.facts { given.name == name and given.value == value }
    }
  }
}

pub fn write(account: Account, figures: Figures) -> Statement {
  claim result.is_final == account.is_final
  claim any section in result.sections {
    section.entries is [entry] and has_bills(entry, figures, account.is_final)
  }

  // Commission is set out for each bill of demurrage, and for no other.
  claim every party: Party {
    if figures.case.terms.commission > 0 and figures.of(party).bill > 0 {
      any section in result.sections {
        section.title == "Commission" and any entry in section.entries {
          has_deduction(entry, figures, party, account.is_final)
        }
      }
    }
  }

  claim every section in result.sections {
    if section.title == "Commission" {
      figures.case.terms.commission > 0
        and section.entries.size == Int(figures.owners.bill > 0) + Int(figures.charterers.bill > 0)
    }
  }

  claim figures.issues.is_empty()
    or any section in result.sections { has_disputes(section, figures) }

  // Nor does settling a dispute, or agreeing a mark, lose its comments.
  claim every mark in figures.case.marks {
    if mark.settled_for() is not none or not mark.is_in_dispute() and not mark.comments.is_empty() {
      any section in result.sections {
        any entry in section.entries { has_comments(entry, mark) }
      }
    }
  }

  // No suggestion that could take time off is left out in silence.
  claim every event in account.suggestions {
    if figures.case.terms.clause(event.label).rate < full_rate {
      has_fact(result.sections, "Not counted", event.label.title, passage(event))
    }
  }

  // Nor is cargo work, if it could add time.
  spec has_effect = figures.case.terms.work_starts_clock
    or figures.case.terms.used_rate > figures.case.terms.clause(:holiday).rate
  claim every event in account.suggestions {
    if event.label == :work and has_effect {
      has_fact(result.sections, "Not counted", event.label.title, passage(event))
    }
  }

  sections = without_empty([
    queries_section(account),
    bill_section(figures, account.is_final),
    commission_section(figures, account.is_final),
    uncounted_section(account.suggestions, figures.case.terms),
    days_section(account.flagged_ends),
    disputes_section(figures),
    settled_section(figures.case),
    comments_section(figures.case),
    own_rates_section(figures.case),
    clock_section(figures),
    terms_section(figures),
  ])

  // These are the sections that the claims above rely on.
  prove keeps(sections, bill_section(figures, account.is_final))
  prove keeps(sections, commission_section(figures, account.is_final))
  prove keeps(sections, uncounted_section(account.suggestions, figures.case.terms))
  prove keeps(sections, disputes_section(figures))
  prove keeps(sections, settled_section(figures.case))
  prove keeps(sections, comments_section(figures.case))

  Statement {
    title: "Laytime statement: {account.call.vessel}",
    subtitle: subtitle(account.call.port, figures),
    is_final: account.is_final,
    standing: explain.standing(account),
    sections,
    sheets: Party.all.map(party => Sheet {
      party,
      lines: time_sheet.lines(figures.case, party, figures.of(party).run),
    }),
  }
}

spec fn keeps(kept: [Section], section: Section) -> Bool {
  section.entries.is_empty() or kept.has(section)
}

fn without_empty(sections: [Section]) -> List<Section> {
  claim every section in sections { keeps(result, section) }

  sections.filter(section => not section.entries.is_empty())
}

// Every other date leaves out its year.
fn subtitle(port: Str, figures: Figures) -> Text {
  laytime = figures.owners.run.laytime
  dates = "{wording.day_and_year(laytime.start)} to {wording.day_and_year(laytime.end)}"
  if port.is_empty() { dates } else { "{port}. {dates}" }
}

fn queries_section(account: Account) -> Section {
  Section {
    title: "Queries to answer",
    note: "No total is final until these are answered.",
    entries: listing(account.queries.map(query => fact("Query", explain.question(query)))),
  }
}

fn bill_section(figures: Figures, is_final: Bool) -> Section {
  Section { title: "The bill", entries: [bill_entry(figures, is_final)] }
}

fn bill_entry(figures: Figures, is_final: Bool) -> Entry {
  claim has_bills(result, figures, is_final)

  currency = figures.case.terms.currency
  var facts = Party.all.map(party => {
    reckoning = figures.of(party)
    time = "{wording.duration(reckoning.run.used)} used, {explain.time_balance(reckoning)}"
    Fact {
      name: "{party.title}' reading",
      lead: "{total(reckoning.bill.abs(), currency, is_final)}. ",
      value: "{explain.who_pays(reckoning.bill)}. {time}.",
    }
  })

  gap = "{total(figures.gap().abs(), currency, is_final)}. "
  facts.push(Fact { name: "Between them", lead: gap, value: "{explain.disputes(figures)}." })
  Entry { facts }
}

fn commission_section(figures: Figures, is_final: Bool) -> Section {
  claim every party: Party {
    if figures.bears_commission(party) {
      any entry in result.entries { has_deduction(entry, figures, party, is_final) }
    }
  }

  Section {
    title: "Commission",
    note: "Charterers keep {wording.percentage(figures.case.terms.commission)} of demurrage. The bills, the gap and the disputes' prices are after that.",
    entries: Party.all
      .filter(party => figures.bears_commission(party))
      .map(party => commission_entry(figures, party, is_final)),
  }
}

fn commission_entry(figures: Figures, party: Party, is_final: Bool) -> Entry {
  claim has_deduction(result, figures, party, is_final)

  (reckoning, currency) = (figures.of(party), figures.case.terms.currency)
  Entry {
    title: "{party.title}' reading",
    facts: [
      fact("Gross amount", wording.money(reckoning.gross, currency)),
      fact("Less commission", wording.money(reckoning.commission, currency)),
      Fact { name: "Net amount", lead: total(reckoning.bill, currency, is_final) },
    ],
  }
}

fn total(cents: Int, currency: Currency, is_final: Bool) -> Text {
  caveat = if is_final { "" } else { " (provisional)" }
  "{wording.money(cents, currency)}{caveat}"
}

fn uncounted_section(suggestions: [Reading], terms: Terms) -> Section {
  work_adds_time = terms.counts_used_time() or terms.work_starts_clock
  uncounted = suggestions.filter(event => {
    terms.clause(event.label).rate < full_rate or event.label == :work and work_adds_time
  })

  kinds = if work_adds_time { "events" } else { "stoppages" }
  Section {
    title: "Not counted",
    note: "The diary suggests these {kinds}, but they're neither marked nor turned down.",
    entries: listing(uncounted.map(event => fact(event.label.title, passage(event)))),
  }
}

fn days_section(ends: [FlaggedEnd]) -> Section {
  Section { title: "Days to check", entries: listing(ends.map(flagged_fact)) }
}

fn flagged_fact(end: FlaggedEnd) -> Fact {
  place = "Its {end.side.name}, {cite(end.anchor)} ({wording.moment(end.anchor.at)})"
  line = if end.flag.is_guess { "whose day was guessed" } else { "that's out of order" }
  fact(explain.title(end.mark), "{place}, is on a line {line}.")
}

fn disputes_section(figures: Figures) -> Section {
  claim has_disputes(result, figures)

  Section {
    title: "Disputed passages",
    note: explain.pricing_note,
    entries: figures.issues.map(issue => issue_entry(issue, figures.case.terms)),
  }
}

fn issue_entry(issue: Issue, terms: Terms) -> Entry {
  claim has_prices(result, issue, terms.currency) and has_comments(result, issue.mark)

  reason = explain.verdict_reason(issue.verdict).map(text => " {text}") else ""
  var prices: List<Fact> = [
    Fact { name: "Effect", lead: "{explain.verdict_title(issue.verdict)}.", value: reason },
    Fact { name: "Share of gap", lead: wording.money(issue.price.share, terms.currency) },
  ]
  for party in Party.all {
    change = "{terms.currency.code} {wording.change(issue.price.concession(party))}"
    prices.push(fact("If {party.name} concede", "{change} on their bill"))
  }

  mark_entry(issue.mark, terms, prices)
}

fn settled_section(case: Case) -> Section {
  claim every mark in case.marks {
    if mark.settled_for() is not none { lists_comments(result, mark) }
  }

  settled = case.marks.filter(mark => mark.settled_for() is not none)
  marks_section("Settled disputes", settled, case.terms)
}

fn comments_section(case: Case) -> Section {
  claim every mark in case.marks {
    if mark.position is :agreed(_) and not mark.comments.is_empty() { lists_comments(result, mark) }
  }

  remarked = case.marks.filter(mark => mark.position is :agreed(_) and not mark.comments.is_empty())
  marks_section("Comments on agreed marks", remarked, case.terms)
}

fn own_rates_section(case: Case) -> Section {
  rerated = case.marks.filter(mark => {
    mark.position is :agreed(reading)
      and mark.comments.is_empty()
      and reading.departs_from(case.terms)
  })

  marks_section("Other agreed marks with their own rate", rerated, case.terms)
}

fn marks_section(title: Str, marks: [Mark], terms: Terms) -> Section {
  claim every mark in marks { lists_comments(result, mark) }

  Section { title, entries: marks.map(mark => mark_entry(mark, terms, [])) }
}

fn mark_entry(mark: Mark, terms: Terms, prices: [Fact]) -> Entry {
  claim has_comments(result, mark)
  claim result.facts.size >= prices.size and result.facts[..prices.size] == prices

  var facts = prices.list()
  if mark.settled_for() is some(winner) { facts.push(fact("Settled", "For the {winner.name}")) }
  if mark.position is :agreed(_) {
    facts.push(fact("Agreed", reading_text(mark, :owners, terms)))
  } else {
    for party in Party.all {
      facts.push(fact("{party.title} read", reading_text(mark, party, terms)))
    }
  }

  for comment in mark.comments {
    facts.push(fact("Comment", "{comment.author()}: {comment.text}"))
  }

  Entry { title: explain.title(mark), facts }
}

pub fn reading_text(mark: Mark, party: Party, terms: Terms) -> Text {
  reading = mark.stated_by(party)
  "{explain.treatment(reading, terms)}. {passage(reading)}"
}

// A reading's times and words.
fn passage(reading: Reading) -> Text {
  ending = if reading.end is some(end) and end.words != reading.start.words {
    " to {cite(end)}"
  } else {
    ""
  }

  "{explain.period(reading)}: {cite(reading.start)}{ending}"
}

fn cite(anchor: Anchor) -> Text {
  if anchor.is_typed {
    "a time that isn't in the diary ({anchor.words})"
  } else {
    "“{anchor.words}”"
  }
}

fn clock_section(figures: Figures) -> Section {
  Section { title: "The clock", entries: Party.all.map(party => clock_entry(figures, party)) }
}

fn clock_entry(figures: Figures, party: Party) -> Entry {
  (run, notice) = (figures.of(party).run, figures.case.notice(party))
  Entry {
    title: "{party.title}' clock",
    facts: [
      fact("Notice took effect", explain.taking_effect(notice)),
      fact("Clock started", explain.clock_start(run.laytime, notice, figures.case.terms)),
      fact("Allowance ran out", run.ran_out_at().map(wording.moment) else "It didn't run out"),
    ],
  }
}

fn terms_section(figures: Figures) -> Section {
  (terms, tariff) = (figures.case.terms, figures.case.tariff)
  basis = if terms.basis == :cargo
      and terms.cargo is some(cargo)
      and terms.cargo_per_day is some(rate) {
    ", for {cargo.text().without_trailing_zeros().with_commas()} tonnes at {rate.with_commas()} a day"
  } else {
    ""
  }

  var facts: List<Fact> = [fact("Time allowed", "{wording.duration(tariff.allowance)}{basis}")]
  facts += start_terms(terms) + calendar_terms(terms)
  facts.extend([
    fact("Demurrage", "{wording.money(tariff.demurrage.units, terms.currency)} a day, pro rata"),
    fact("Despatch", "{wording.money(tariff.despatch.units, terms.currency)} a day, pro rata"),
  ])
  if terms.commission > 0 {
    facts.push(fact("Commission", "{wording.percentage(terms.commission)} of demurrage"))
  }

  facts.extend([
    fact(
      "Exceptions",
      if terms.exceptions_end {
        "End when the allowance runs out"
      } else {
        "Go on after the allowance runs out"
      },
    ),
    fact("Overlaps", "Each minute is counted once, at the lowest rate that applies to it"),
  ])
  Section { title: "Terms", entries: [Entry { facts }] }
}

fn start_terms(terms: Terms) -> List<Fact> {
  var facts = List<Fact>()
  if terms.office_hours is some(hours) {
    facts.push(fact("Office hours", wording.office_hours(hours)))
  }

  if terms.has_noon_rule {
    facts.push(fact("Noon rule", wording.noon_rule(terms.noon_rule)))
  } else {
    facts.push(fact("Notice time", explain.notice_time(terms)))
  }

  if terms.work_starts_clock {
    facts.push(fact("Early work", "The clock starts sooner if cargo work does"))
  }

  facts
}

fn calendar_terms(terms: Terms) -> List<Fact> {
  var facts = List<Fact>()
  if terms.calendar.weekly is some(period) {
    facts.push(fact("Weekly period", wording.weekly_period(period)))
  }

  for holiday in terms.calendar.holidays.sorted_by(listed => listed.date) {
    facts.push(fact("Holiday", wording.holiday(holiday)))
  }

  if facts.is_empty() { return facts }
  clause = terms.clause(:holiday)
  source = if clause.reference.is_empty() { "" } else { " ({clause.reference})" }
  if_used = if terms.counts_used_time() {
    "unless used, when {terms.used_rate}% counts"
  } else {
    "even if used"
  }

  facts + [fact("Calendar time", "{clause.rate}% counts{source}, {if_used}")]
}

fn fact(name: Str, value: Str) -> Fact { Fact { name, value } }

fn listing(facts: List<Fact>) -> List<Entry> {
  if facts.is_empty() { [] } else { [Entry { facts }] }
}
