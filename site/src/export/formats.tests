import time { Date }
import ../example
import ../reading/diary { Diary }
import ../reading/events
import ../rules/call { Call }
import ../rules/marks { Anchor, Comment }
import ../rules/terms { Clause, Terms }
import ../testing/calls { account_of, figures_for }
import ../testing/cases { Drawn }
import ../testing/commissioned_calls { example_at, short_call }
import ../testing/dates { january }
import ../testing/usual_call { adding, call_with }
import ../testing/weekend_call {
  call_under, long_weekend, noon_terms, noted_diary, office_terms, tendered_at, unended_diary,
  weekend_terms,
}

fn statement_of(call: Call) -> Statement { statement.write(account_of(call), figures_for(call)) }

fn id_of(call: Call, words: Str) -> Int {
  call.marks.first_where(mark => mark.stated_by(:owners).start.words == words)?.id
    else panic("it's marked")
}

test "a disputed mark is priced, quoted and given its comments" {
  expect plain_text(statement_of(example.call())).contains("""
    Rain, Thu 17 Dec 09:00
    - Effect: Changes the bill.
    - Share of gap: USD 6,000.00
    - If owners concede: USD −6,000.00 on their bill
    - If charterers concede: USD +4,000.00 on their bill
    - Owners read: Not excepted, 100% counts. Thu 17 Dec 09:00 to 13:00: “Drizzle over the berth”
    - Charterers read: Rain, 0% counts (Cl. 6(b)). Thu 17 Dec 09:00 to 13:00: “Drizzle over the berth”
    - Comment: Owners: Both cranes kept working, so the weather stopped nothing.
    - Comment: Charterers: The port's weather record shows rain for all four hours.
    """)
}

test "every total is called provisional until the query is answered" {
  var call = example.call()
  expect plain_text(statement_of(call)).contains("""
    - Query: “Rain commenced” (Thu 17 Dec 21:00) has no end. When did it finish?

    THE BILL
    - Owners' reading: USD 32,500.00 (provisional). Demurrage, paid by charterers. 4d 08h 30m used, 1d 08h 30m over.
    - Charterers' reading: USD 22,000.00 (provisional). Demurrage, paid by charterers. 3d 22h 00m used, 22h 00m over.
    - Between them: USD 10,500.00 (provisional). 3 of 5 disputes change the bill.
    """)
  call.change_mark(id_of(call, "Rain commenced"), mark => {
    mark.move(:owners, :end, Anchor { at: mark.starts_at() + 60, words: "Agent", is_typed: true })
  })

  text = plain_text(statement_of(call))
  expect text.contains("\nFinal\n") and not text.lower_ascii().contains("provisional")
}

test "no comment is left out, whether its mark is agreed, disputed or settled" {
  var call = example.call()
  call.change_mark(id_of(call, "Drizzle over the berth"), mark => mark.settle(:owners))
  text = plain_text(statement_of(call))
  expect call.marks.all(mark => mark.comments.all(comment => text.count(comment.text) == 1))
  expect text.contains("SETTLED DISPUTES\n\nRain, Thu 17 Dec 09:00\n- Settled: For the owners")
}

test "the statement gives the dates and the terms" {
  expect statement_of(example.call()).subtitle
    == "Jurong Port, Singapore. Mon 14 Dec 2026 to Sat 19 Dec 2026"
  expect plain_text(statement_of(example.call())).contains("""
    - Time allowed: 3d 00h 00m, for 18,000 tonnes at 6,000 a day
    - Notice time: 6h 00m
    - Demurrage: USD 24,000.00 a day, pro rata
    - Despatch: USD 12,000.00 a day, pro rata
    - Exceptions: End when the allowance runs out
    """)
}

test "the document has both time sheets, and shows a comment as plain text" {
  var call = example.call()
  call.change_mark(1, mark => mark.comments.push(Comment { by: none, text: "<script>" }))
  html = document(statement_of(call)).into_text()
  expect html.contains("Clerk: &lt;script&gt;") and not html.contains("<script>")
  (owners, some(charterers)) =
    html.cut_text("Charterers' time sheet") else panic("it has that heading")
  expect owners.contains("<td>1d 08h 30m</td><td>100%</td><td>1d 08h 30m</td><td>4d 08h 30m</td>")
  expect charterers.contains("<td>22h 00m</td><td>100%</td><td>22h 00m</td><td>3d 22h 00m</td>")
}

test "the spreadsheet has a row of plain numbers for each dispute" {
  (account, figures) = (account_of(example.call()), figures_for(example.call()))
  rows = csv.rows(spreadsheet(account, figures), ',')
  expect rows.size == 6
  expect rows[4][..7] == [
    "Rain, Thu 17 Dec 09:00",
    "Provisional: 1 query to answer",
    "Changes the bill",
    "USD",
    "6000.00",
    "-6000.00",
    "4000.00",
  ]
  expect rows[4][9].lines().size == 2
}

test "despatch is stated as an amount that the owners pay" {
  var call = example.call()
  (call.terms.basis, call.terms.hours) = (:hours, 100)
  expect plain_text(statement_of(call))
    .contains("USD 5,000.00 (provisional). Despatch, paid by owners.")
}

// What a party might type, as it's written and as the document has to escape it.
table Remark | text: Str           | escaped: Str {
  plain      | "The log says so."  | "The log says so."
  commas     | "Rain; then, more"  | "Rain; then, more"
  quotes     | `So-called "rain"`  | "So-called &quot;rain&quot;"
  markup     | "<b>Wet</b> & cold" | "&lt;b&gt;Wet&lt;/b&gt; &amp; cold"
}

// Reads back an amount such as "USD −1,500.00", without the page's own code.
fn cents_in(text: Str) -> Int? {
  figures = try text.words().list().get(1)
  figures.replace("−", "-").replace(",", "").replace(".", "").to_int()
}

// The amounts that the document gives under a name.
fn amounts_in(html: Str, name: Str) -> List<Int> {
  html.split_text("<dt>{name}</dt><dd>")
    .list()[1..]
    .filter_map(rest => cents_in(rest.replace("<b>", "").replace("</b>", "").cut('<').0))
}

test "every file has each dispute's prices and each comment, whatever the call" (
  drawn: Drawn,
  remarks: List<(u8, Party?, Remark)>,
  settled: u8?,
) {
  case = drawn.case()
  var call = Call {
    vessel: "",
    port: "",
    text: "",
    pasted_on: Date { year: 2027, month: 1, day: 8 },
    terms: case.terms,
    marks: case.marks,
  }

  for number, (id, by, remark) in remarks {
    call.change_mark(Int(id) % case.marks.size, mark => mark.comments.push(Comment {
      by,
      text: "#{number} {remark.text}",
    }))
  }

  if settled is some(id) { call.concede(id, :owners) }
  account = Account(call, Diary {}, [])
  figures = account.figures else panic("a case has terms and laytime")
  written = statement.write(account, figures)
  (text, html) = (plain_text(written), document(written).into_text())
  for number, (_, by, remark) in remarks {
    author = by?.title else "Clerk"
    expect text.count("{author}: #{number} {remark.text}\n") == 1
    expect html.count("{author}: #{number} {remark.escaped}<") == 1
  }

  rows = csv.rows(spreadsheet(account, figures), ',')
  expect rows.size == 1 + call.marks.count(mark => mark.is_in_dispute())
  names = ["Share of gap", "If owners concede", "If charterers concede"]
  for column, name in names {
    expected = figures.issues.map(
      issue => [
        issue.price.share,
        issue.price.if_owners_concede,
        issue.price.if_charterers_concede,
      ][column]
    )
    expect text.lines().filter_map(line => cents_in(try line.strip_prefix("- {name}: ")))
      == expected
    expect amounts_in(html, name) == expected
    expect rows[1..].filter_map(row => row[4 + column].replace(".", "").to_int()) == expected
  }

  for index, issue in figures.issues {
    expect rows[index + 1][9].lines().map(line => "{line.cut_text(": ").1 else ""}")
      == issue.mark.comments.map(comment => comment.text)
  }
}

// The rain and the cargo work aren't marked, and the charterers want half of the breakdown.
fn night_breakdown() -> Call {
  var call = call_with("1000-1130 Rain\n2300 Ship's crane broke down\n0100 Crane repaired")
  call.terms.clauses[:ship_breakdown] = Clause { rate: 0, reference: "Cl. 19" }
  for event in events.find(call.diary().phrases) {
    if event.label is :laytime | :ship_breakdown { _ = call.add_mark(event) }
  }

  agreed = copy call.terms
  call.change_mark(2, mark => {
    mark.dispute(agreed)
    mark.set_rate(:charterers, 50)
  })

  call
}

// Whether the text and the document both give a fact.
fn states(call: Call, name: Str, value: Str) -> Bool {
  written = statement_of(call)
  html: Html = "<dt>{name}</dt><dd><b></b>{value}</dd>"
  plain_text(written).contains("- {name}: {value}\n")
    and document(written).into_text().contains(html.into_text())
}

test "a final statement lists the rain that wasn't marked, but not the cargo work" {
  var call = night_breakdown()
  (account, figures) = (account_of(call), figures_for(call))
  expect account.is_final and figures.owners.bill == 7200_00 and figures.charterers.bill == 6600_00
  text = plain_text(statement_of(call))
  expect text.contains("\nNOT COUNTED\n") and not text.contains("Commenced loading")
  expect states(call, "Rain", "Mon 4 Jan 10:00 to 11:30: “Rain”")

  rain = account.suggestions[1]
  match each("marked", "turned down", "counts in full") {
    "marked" => _ = call.add_mark(rain)
    "turned down" => call.dismiss(rain)
    else => call.terms.clauses[:rain] = Clause { rate: 100 }
  }

  expect not plain_text(statement_of(call)).contains("NOT COUNTED")
}

test "a final statement says that the day of a mark's end was guessed" {
  expect states(
    night_breakdown(),
    "Ship's breakdown, Mon 4 Jan 23:00",
    "Its end, “Crane repaired” (Tue 5 Jan 01:00), is on a line whose day was guessed.",
  )
  expect plain_text(statement_of(night_breakdown())).count("is on a line") == 1
  expect not plain_text(statement_of(example.call())).contains("DAYS TO CHECK")
}

// Lines that start at any hour, so many are out of order or pass midnight. Some have a period.
type Hour = Int where 0 <= it < 24
type Entries = List<(Hour, Bool)> where 1 <= it.size <= 5

test "the statement gives just those ends of a mark that are on flagged lines, for either party" (
  entries: Entries,
  picks: (u8, u8, u8),
) {
  var lines = ""
  for index, (hour, is_period) in entries {
    lines.add(
      "{hour.zero_pad(2)}00{if is_period { "-{hour.zero_pad(2)}30" } else { "" }} Entry {index}\n"
    )
  }

  var call = call_with(lines)
  phrases = call.diary().phrases
  _ = call.add_mark(events.find(phrases)[0])
  [start, end, other_end] = [picks.0, picks.1, picks.2].map(
    pick => phrases[Int(pick) % phrases.size]
  ) else panic("there are three")
  _ = call.add_mark(marks.Reading {
    label: :rain,
    start: events.anchor(start),
    end: events.anchor(end),
  })

  call.change_mark(2, mark => {
    mark.dispute(terms.Terms {})
    mark.move(:charterers, :end, events.anchor(other_end))
  })

  text = plain_text(statement_of(call))
  name = explain.title(call.marks[1])
  for (side, phrase) in [("start", start), ("end", end), ("end", other_end)] {
    is_flagged =
      phrases.any(it => it.line_number == phrase.line_number and it.shown_flag() is not none)
    said = "- {name}: Its {side}, “{phrase.words}” ({wording.moment(phrase.at)}), is on a line"
    expect text.count(said) == if is_flagged { 1 } else { 0 }
  }
}

test "a line that's out of order is called that" {
  call = adding("1500 Draft checked\n1400-1430 Rain")
  expect account_of(call).is_final
    and states(
      call,
      "Rain, Mon 4 Jan 14:00",
      "Its start, “Rain” (Mon 4 Jan 14:00), is on a line that's out of order.",
    )
}

test "a mark's own rate isn't passed off as its clause's" {
  expect plain_text(statement_of(night_breakdown())).contains(
    "- Charterers read: Ship's breakdown, 50% counts (the mark's own rate, where Cl. 19 gives 0%). "
  )
}

test "every rate that differs from its clause's is given beside it, whatever the mark's standing" {
  (own, given) = (each<clock.Rate?>(none, 0, 50, 100), each<clock.Rate>(0, 50))
  (reference, source) = each(("Cl. 6", "Cl. 6"), ("", "the contract"))
  standing = each("agreed", "commented on", "disputed", "settled")
  var call = adding("1000-1130 Rain")
  call.terms.clauses[:rain] = Clause { rate: given, reference }
  call.change_mark(3, mark => {
    if standing == "commented on" { mark.comments.push(Comment { by: none, text: "Light" }) }
    if standing is "disputed" | "settled" { mark.dispute(terms.Terms {}) }
    mark.set_rate(:charterers, own)
    if standing == "settled" { mark.settle(:charterers) }
  })

  (account, figures) = (account_of(call), figures_for(call))
  written = statement_of(call)
  var files: List<Text> = [plain_text(written), document(written).into_text().replace("&#39;", "'")]
  if standing == "disputed" { files.push(spreadsheet(account, figures)) }
  for file in files {
    if own is some(rate) and rate != given {
      expect file.count("{rate}% counts (the mark's own rate, where {source} gives {given}%)") == 1
    } else {
      expect not file.contains("own rate")
    }
  }
}

test "the statement gives the calendar's terms that are in force, and no others" {
  var agreed = Terms {
    ..noon_terms,
    calendar: long_weekend,
    used_rate: 50,
    work_starts_clock: true,
  }

  agreed.clauses[:holiday] = Clause { rate: 10, reference: "Cl. 8" }
  expect plain_text(statement_of(call_under(agreed))).contains("""
    - Time allowed: 2d 00h 00m
    - Office hours: 08:00 to 17:00
    - Noon rule: 13:00 for a notice by noon, or else 08:00 on the next working morning
    - Early work: The clock starts sooner if cargo work does
    - Weekly period: Saturday 12:00 to Monday 08:00
    - Holiday: Mon 11 Jan 2027, Port holiday
    - Calendar time: 10% counts (Cl. 8), unless used, when 50% counts
    - Demurrage: USD 14,400.00 a day, pro rata
    """)
  expect states(call_under(weekend_terms), "Calendar time", "0% counts, even if used")
}

test "it says when the notice took effect, and when the clock started and why" {
  late = tendered_at(january(8, 17, 1), noon_terms)
  expect states(
    late,
    "Notice took effect",
    "Sat 9 Jan 08:00, the first minute after Fri 8 Jan 17:01 that's in office hours and isn't calendar time",
  )
  expect states(
    late,
    "Clock started",
    "Sat 9 Jan 13:00, under the noon rule, as the notice took effect by 12:00",
  )
  plain = call_under(weekend_terms)
  expect states(plain, "Notice took effect", "Fri 8 Jan 09:00, when it was given")
  expect states(plain, "Clock started", "Fri 8 Jan 09:00, as soon as the notice took effect")
  expect states(
    call_under(office_terms),
    "Clock started",
    "Fri 8 Jan 15:00, after 6h 00m of notice",
  )
  expect states(
    tendered_at(january(12, 16), office_terms),
    "Clock started",
    "Never, since laytime ended first. It was due on Tue 12 Jan 22:00, after 6h 00m of notice",
  )
}

test "each party is given its own clock" {
  var call = tendered_at(january(8, 12, 1), Terms { ..noon_terms, work_starts_clock: true })
  for id in [1, 2] { call.change_mark(id, mark => mark.dispute(noon_terms)) }
  later = Anchor { at: january(8, 15), words: "Agent", is_typed: true }
  call.change_mark(1, mark => mark.move(:charterers, :start, later))
  call.change_mark(2, mark => mark.relabel(:charterers, :waiting))
  expect plain_text(statement_of(call)).contains("""
    Owners' clock
    - Notice took effect: Fri 8 Jan 12:01, when it was given
    - Clock started: Fri 8 Jan 14:00, because cargo work was under way before it was due on Sat 9 Jan 08:00
    - Allowance ran out: Tue 12 Jan 10:00

    Charterers' clock
    - Notice took effect: Fri 8 Jan 15:00, when it was given
    - Clock started: Sat 9 Jan 08:00, under the noon rule, as the notice took effect after 12:00
    - Allowance ran out: It didn't run out
    """)
}

test "cargo work that isn't marked is listed just while it could add time" {
  (used_rate, work_starts_clock) = (each<clock.Rate>(0, 50, 51), each(false, true))
  var call = call_under(Terms { ..weekend_terms, used_rate, work_starts_clock })
  call.terms.clauses[:holiday] = Clause { rate: 50 }
  call.remove_mark(3)
  expect states(call, "Cargo work", "Sun 10 Jan 08:00 to 14:00: “Loading”")
    == (used_rate == 51 or work_starts_clock)
}

test "the queries on used time are listed until their marks are confirmed" {
  (text, id, question) = each(
    (unended_diary, 3, "runs from calendar time up to “Resumed loading” (Mon 11 Jan 08:00)"),
    (noted_diary, 4, "Holiday, Mon 11 Jan 00:00 covers cargo work from Mon 11 Jan 08:00."),
  )
  var call = call_under(Terms { ..weekend_terms, calendar: long_weekend, used_rate: 100 }, text)
  written = statement_of(call)
  expect plain_text(written).contains(question) and document(written).into_text().contains(question)
  call.change_mark(id, mark => mark.confirm_used_time())
  expect not plain_text(statement_of(call)).contains("Queries to answer")
}

test "each bill of demurrage is given before and after commission" {
  written = statement_of(example_at(2.5))
  expect states(example_at(2.5), "Commission", "2.5% of demurrage")
  expect plain_text(written).contains("""
    - Owners' reading: USD 31,687.50 (provisional). Demurrage, paid by charterers. 4d 08h 30m used, 1d 08h 30m over.
    - Charterers' reading: USD 21,450.00 (provisional). Demurrage, paid by charterers. 3d 22h 00m used, 22h 00m over.
    - Between them: USD 10,237.50 (provisional). 3 of 5 disputes change the bill.

    COMMISSION
    Charterers keep 2.5% of demurrage. The bills, the gap and the disputes' prices are after that.

    Owners' reading
    - Gross amount: USD 32,500.00
    - Less commission: USD 812.50
    - Net amount: USD 31,687.50 (provisional)

    Charterers' reading
    - Gross amount: USD 22,000.00
    - Less commission: USD 550.00
    - Net amount: USD 21,450.00 (provisional)
    """)
  html = document(written).into_text()
  expect amounts_in(html, "Gross amount") == [32_500_00, 22_000_00]
  expect amounts_in(html, "Less commission") == [812_50, 550_00]
  expect amounts_in(html, "Net amount") == [31_687_50, 21_450_00]
}

test "the disputes' prices are after commission in every file" {
  (account, figures) = (account_of(example_at(2.5)), figures_for(example_at(2.5)))
  rows = csv.rows(spreadsheet(account, figures), ',')
  expect rows.all(row => row.size == 10)
  expect rows[1..].map(row => "{row[2]}: {row[4..7].join(" ")}") == [
    "Changes the bill: 1462.50 -1462.50 1462.50",
    "Makes no difference: 0.00 0.00 0.00",
    "Changes the bill: 2925.00 -2925.00 2925.00",
    "Changes the bill: 5850.00 -5850.00 3900.00",
    "Makes no difference: 0.00 0.00 0.00",
  ]
  (name, expected) = each<(Text, List<Int>)>(
    ("Share of gap", [1462_50, 0, 2925_00, 5850_00, 0]),
    ("If owners concede", [-1462_50, 0, -2925_00, -5850_00, 0]),
    ("If charterers concede", [1462_50, 0, 2925_00, 3900_00, 0]),
  )
  written = statement.write(account, figures)
  expect amounts_in(document(written).into_text(), name) == expected
  expect plain_text(written)
      .lines()
      .filter_map(line => cents_in(try line.strip_prefix("- {name}: ")))
    == expected
}

test "a final statement gives the commission as it was rounded" {
  expect plain_text(statement_of(short_call(24, 1.25))).count("""
    - Gross amount: USD 610.00
    - Less commission: USD 7.63
    - Net amount: USD 602.37

    """)
    == 2
}

test "despatch has nothing taken off, though the commission is among the terms" {
  text = plain_text(statement_of(short_call(26, 1.25)))
  expect text.contains("\nFinal\n") and text.count("USD 295.00. Despatch, paid by owners.") == 2
  expect states(short_call(26, 1.25), "Commission", "1.25% of demurrage")
  expect text.lower_ascii().count("commission") == 1

  var call = example_at(2.5)
  (call.terms.basis, call.terms.hours) = (:hours, 100)
  expect amounts_in(document(statement_of(call)).into_text(), "Gross amount") == [2500_00]
}

test "at 0%, the statement doesn't mention commission" {
  written = statement_of(example.call())
  file = each(plain_text(written), document(written).into_text()).lower_ascii()
  expect not file.contains("commission") and not file.contains("gross")
}
