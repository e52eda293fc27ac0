// The statement as a document to print, as text for an e-mail, and as rows for a spreadsheet.
import csv
import markup
import ../explain
import ../rules/account { Account, Figures }
import ../rules/clock { full_rate }
import ../rules/marks { Party }
import ../rules/terms { Money }
import ../time_sheet { Line }
import ../wording
import ./statement { Entry, Section, Sheet, Statement }

const style: Html = embed "document_style.html"

pub fn document(written: Statement) -> Html {
  standing: Html = if written.is_final {
    "<p class='standing final'>{written.standing}</p>"
  } else {
    "<p class='standing'>{written.standing}</p>"
  }

  """
    <!doctype html>
    <html lang="en">
    <head><meta charset="utf-8"><title>{written.title}</title>{style}</head>
    <body>
    <h1>{written.title}</h1><p>{written.subtitle}</p>{standing}
    {written.sections.map(section_html)}
    {written.sheets.map(sheet_html)}
    </body>
    </html>
    """
}

fn section_html(section: Section) -> Html {
  note: Html = if section.note.is_empty() { "" } else { "<p>{section.note}</p>" }
  "<h2>{section.title}</h2>{note}{section.entries.map(entry_html)}\n"
}

fn entry_html(entry: Entry) -> Html {
  title: Html = if entry.title.is_empty() { "" } else { "<h3>{entry.title}</h3>" }
  var facts = List<Html>()
  for fact in entry.facts {
    facts.push("<dt>{fact.name}</dt><dd><b>{fact.lead}</b>{fact.value}</dd>")
  }

  "<article>{title}<dl>{facts}</dl></article>\n"
}

fn sheet_html(sheet: Sheet) -> Html {
  """
    <h2>{sheet.party.title}' time sheet</h2>
    <table>
    <thead><tr><th>Period</th><th>Remark</th><th>Elapsed</th><th>Rate</th><th>Counted</th><th>Total used</th></tr></thead>
    <tbody>{sheet.lines.map(line_html)}</tbody>
    </table>
    """
}

fn line_html(line: Line) -> Html {
  texts = [
    wording.period(line.from, line.to),
    line.remark,
    wording.duration((line.to - line.from) * full_rate),
    "{line.rate}%",
    wording.duration(line.counted()),
    wording.duration(line.used),
  ]
  var cells = List<Html>()
  for text in texts { cells.push("<td>{text}</td>") }
  "<tr>{cells}</tr>\n"
}

// This leaves out the time sheets, which don't survive an e-mail's fonts.
pub fn plain_text(written: Statement) -> Text {
  var text = "{written.title}\n{written.subtitle}\n{written.standing}\n"
  for section in written.sections {
    text.add("\n{section.title.upper_ascii()}\n")
    if not section.note.is_empty() { text.add("{section.note}\n") }
    for entry in section.entries {
      if not entry.title.is_empty() { text.add("\n{entry.title}\n") }
      for fact in entry.facts { text.add("- {fact.name}: {fact.lead}{fact.value}\n") }
    }
  }

  text
}

// A row for each open dispute.
pub fn spreadsheet(account: Account, figures: Figures) -> Text {
  terms = figures.case.terms
  var writer = csv.Writer.for_people(',')
  writer.write_row([
    "Passage",
    "Standing",
    "Effect",
    "Currency",
    "Share of gap",
    "If owners concede",
    "If charterers concede",
    "Owners read",
    "Charterers read",
    "Comments",
  ])
  for issue in figures.issues {
    var row: List<Text> = [
      explain.title(issue.mark),
      explain.standing(account),
      explain.verdict_title(issue.verdict),
      terms.currency.code,
    ]
    for cents in [
      issue.price.share,
      issue.price.if_owners_concede,
      issue.price.if_charterers_concede,
    ] {
      row.push(Money.units(cents).text())
    }

    for party in Party.all { row.push(statement.reading_text(issue.mark, party, terms)) }
    row.push(issue.mark.comments.map(comment => "{comment.author()}: {comment.text}").join("\n"))
    writer.write_row(row)
  }

  writer.take_text()
}
