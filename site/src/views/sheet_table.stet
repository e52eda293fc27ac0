// The time sheet of whichever party is chosen.
import fields
import extra/data_table
import ../rules/account { Figures }
import ../rules/clock { full_rate }
import ../rules/marks { Party }
import ../time_sheet { Line }
import ../wording

data Row {
  period: Text,
  remark: Text,
  elapsed: Text,
  rate: Text,
  counted: Text,
  used: Text,
  is_over: Bool,
}

Row is fields.Fields

// A running total only makes sense in order of time, so no column sorts.
const columns = [
  data_table.column("period", "Period", sortable: false),
  data_table.column("elapsed", "Elapsed", sortable: false, width: 104, numeric: true),
  data_table.column("rate", "Rate", sortable: false, width: 72, numeric: true),
  data_table.column("counted", "Counted", sortable: false, width: 112, numeric: true),
  data_table.column("used", "Total used", sortable: false, width: 112, numeric: true),
]

fn row_of(line: Line) -> Row {
  Row {
    period: wording.period(line.from, line.to),
    remark: line.remark,
    elapsed: wording.duration((line.to - line.from) * full_rate),
    rate: "{line.rate}%",
    counted: wording.duration(line.counted()),
    used: wording.duration(line.used),
    is_over: line.is_over,
  }
}

pub view SheetTable(figures: Figures) {
  var party = Party.owners
  live rows = time_sheet.lines(figures.case, @party, figures.of(@party).run).map(row_of)
  live table = data_table.table(@rows, row => row.period, columns, is_paged: false)

  <div class="stack">
    <div class="segmented" role="group" aria-label="Whose time sheet">
      for choice in Party.all {
        <button aria-pressed={choice == @party} on.click={@party = choice}>
          "{choice.title}' sheet"
        </button>
      }
    </div>
    <data_table.Table
      table={@table}
      label="{@party.title}' time sheet"
      class="time-sheet"
      empty="The clock never runs on this reading."
    >
      view cell(row, field) {
        if field == "period" {
          <div class="period">
            <strong class.danger={row.is_over}>{row.remark}</strong>" "<small>{row.period}</small>
          </div>
        } else {
          <span class="figure">{@table.cell_text(row, field)}</span>
        }
      }
    </data_table.Table>
  </div>
}
