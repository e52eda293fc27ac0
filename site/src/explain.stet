// The sentences that the page and the statement share.
import ./rules/account { Account, Figures, Issue }
import ./rules/clock { Laytime, full_rate }
import ./rules/marks { Mark, Party, Reading }
import ./rules/notice { Notice, is_by_noon }
import ./rules/queries { Query }
import ./rules/reckoning { Reckoning }
import ./rules/terms { Terms, minutes_in }
import ./rules/verdicts { Verdict }
import ./wording

pub fn title(mark: Mark) -> Text { "{mark.label().title}, {wording.moment(mark.starts_at())}" }

pub fn period(reading: Reading) -> Text {
  end = reading.end else return "{wording.moment(reading.start.at)}, no end"
  wording.period(reading.start.at, end.at)
}

// A reading's label, with how much of its time counts and the clause that says so, or doesn't.
pub fn treatment(reading: Reading, terms: Terms) -> Text {
  if reading.label == :laytime { return "Laytime" }
  clause = terms.clause(reading.label)
  counts = "{reading.label.title}, {reading.rate_under(terms)}% counts"
  if reading.departs_from(terms) {
    source = if clause.reference.is_empty() { "the contract" } else { clause.reference }
    return "{counts} (the mark's own rate, where {source} gives {clause.rate}%)"
  }

  if clause.reference.is_empty() { counts } else { "{counts} ({clause.reference})" }
}

// What the parties disagree about, in a sentence.
pub fn difference(mark: Mark, terms: Terms) -> Text {
  (owners, charterers) = (mark.stated_by(:owners), mark.stated_by(:charterers))
  "Owners: {stance(owners, charterers, terms)}. Charterers: {stance(charterers, owners, terms)}."
}

fn stance(own: Reading, other: Reading, terms: Terms) -> Text {
  var points = List<Text>()
  if own.label != other.label { points.push(own.label.title.lower_ascii()) }
  if own.rate_under(terms) != other.rate_under(terms) {
    points.push("{own.rate_under(terms)}% counts")
  }

  if own.start.at != other.start.at {
    points.push("from {wording.since(other.start.at, own.start.at)}")
  }

  if own.end?.at != other.end?.at {
    points.push(
      if own.end is some(end) { "until {wording.since(own.start.at, end.at)}" } else { "no end" }
    )
  }

  points.join(", ")
}

pub const pricing_note =
  "A concession is how far a party's own bill moves if it gives way on that passage alone. "
    + "Disputes can overlap, or shift the moment when the allowance runs out, so concessions needn't add up. "
    + "The shares do: they lead, in order of time, from the charterers' bill to the owners'. "
    + "A plus favours the owners."

pub fn who_pays(bill: Int) -> Str {
  if bill > 0 {
    "Demurrage, paid by charterers"
  } else if bill < 0 {
    "Despatch, paid by owners"
  } else {
    "Nothing to pay"
  }
}

pub fn time_balance(reckoning: Reckoning) -> Text {
  over = reckoning.run.used - reckoning.run.laytime.allowance
  "{wording.duration(over.abs())} {if over > 0 { "over" } else { "to spare" }}"
}

pub fn notice_time(terms: Terms) -> Text { wording.duration(minutes_in(terms.notice) * full_rate) }

pub fn taking_effect(notice: Notice) -> Text {
  when = wording.moment(notice.effective)
  if notice.effective == notice.tendered { return "{when}, when it was given" }
  "{when}, the first minute after {wording.moment(notice.tendered)} that's in office hours and isn't calendar time"
}

// When the clock started, and why.
pub fn clock_start(laytime: Laytime, notice: Notice, terms: Terms) -> Text {
  if laytime.start < min(notice.due, laytime.end) {
    return "{wording.moment(laytime.start)}, because cargo work was under way before it was due on {wording.moment(notice.due)}"
  }

  rule = if terms.has_noon_rule {
    "under the noon rule, as the notice took effect {if is_by_noon(notice.effective) { "by" } else { "after" }} 12:00"
  } else if notice.due == notice.effective {
    "as soon as the notice took effect"
  } else {
    "after {notice_time(terms)} of notice"
  }

  due = "{wording.moment(notice.due)}, {rule}"
  if notice.due <= laytime.end {
    due
  } else {
    "Never, since laytime ended first. It was due on {due}"
  }
}

pub fn standing(account: Account) -> Text {
  if account.is_final { return "Final" }
  "Provisional: {account.queries.size.with_noun("query", "queries")} to answer"
}

pub fn disputes(figures: Figures) -> Text {
  total = figures.issues.size
  if total == 0 { return "Nothing is in dispute" }
  costly = figures.issues.count(issue => issue.verdict == :changes_bill)
  verb = if costly == 1 or total == 1 { "changes" } else { "change" }
  "{costly} of {total.with_noun("dispute", "disputes")} {verb} the bill"
}

pub fn verdict_title(verdict: Verdict) -> Str {
  match verdict {
    :changes_bill => "Changes the bill"
    :only_with_others => "No change by itself"
    :needs_end => "Can't be priced yet"
    :moot(_) => "Makes no difference"
  }
}

// A dispute's price in a word or two.
pub fn stake(issue: Issue) -> Text {
  match issue.verdict {
    :changes_bill if issue.price.share != 0 =>
      wording.amount(issue.price.share.abs()).trim_suffix(".00")
    :changes_bill => "matters"
    :only_with_others | :needs_end => "may matter"
    :moot(_) => "no effect"
  }
}

pub fn verdict_reason(verdict: Verdict) -> Str? {
  match verdict {
    :changes_bill => none
    :only_with_others => "It may come to matter once other disputes are settled."
    :needs_end => "It needs an end that's no earlier than its start."
    :moot(reason) => reason.explanation
  }
}

pub fn question(query: Query) -> Text {
  match query {
    :no_terms => "How much time does the contract allow, and what does a day's delay cost?"
    :no_laytime => "When does the clock run? Pair the notice of readiness with the end of the work, and label it Laytime."
    :undated_lines => "Some lines have a time but no date that can be read. Which day are they on?"
    :unmarked_without_end(event) => "{quoted(event)} isn't marked, and has no end. Is it an event?"
    :unclear_line(line, worries) => "{quoted_line(line.text, line.number)} {worries.map(worry => worry.explanation).join(", and ")}. Is it right?"
    :unconfirmed(mark, :up_to_restart(party, restart)) => "{title(mark)} runs from calendar time up to “{restart.words}” ({wording.moment(restart.at)}){in_reading_of(party, mark)}, so that calendar time counts as used. When did the work before it stop?"
    :unconfirmed(mark, :whole_day(day)) => "{title(mark)} covers the whole of {wording.day(day)}, so that calendar time counts as used. Was cargo worked throughout?"
    :unconfirmed(mark, :worked_holiday(party, first_used)) => "{title(mark)} covers cargo work from {wording.moment(first_used)}{in_reading_of(party, mark)}. For the work to count at the used rate, the day belongs in the contract's calendar, and this mark should go. Is it meant to stay?"
    :flawed(mark, party, flaw) => {
      reading = mark.stated_by(party)
      is_conceded = reading != mark.reading(party)
      whose = if is_conceded {
        " in the reading that the {party.name} conceded"
      } else {
        in_reading_of(party, mark)
      }

      match flaw {
        :no_end => "{quoted(reading)} has no end{whose}. When did it finish?"
        :ends_before_start => "{quoted(reading)} ends before it starts{whose}. When did it finish?"
        :lost_phrase(side) => "{title(mark)} has lost its {side.name}{whose}, which is no longer in the diary. Where is it now?"
        :in_doubt => "The diary has changed since {reading.label.title}, {period(reading)} was marked{whose}. Is that still right?"
      }
    }
  }
}

// Whose reading a query is about, if the parties' differ.
fn in_reading_of(party: Party, mark: Mark) -> Text {
  if mark.reading(:owners) == mark.reading(:charterers) { return "" }
  " in the {party.name}' reading"
}

pub fn quoted_line(text: Str, number: Int) -> Text { "“{text}” (line {number})" }

fn quoted(reading: Reading) -> Text {
  if reading.start.words.is_empty() {
    return "{reading.label.title} ({wording.moment(reading.start.at)})"
  }

  "“{reading.start.words}” ({wording.moment(reading.start.at)})"
}
