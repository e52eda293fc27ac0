// Each dispute with its prices, and buttons to settle it.
import fields
import extra/data_table
import ../explain
import ../rules/account { Figures, Issue }
import ../rules/marks { Mark, Party }
import ../state/desk
import ../state/marking
import ../wording

// What the table sorts by. The rest is looked up by `id`.
data Row { id: Int, starts_at: Text, share: Int, owners: Int, charterers: Int }
Row is fields.Fields

const columns = [
  data_table.column("starts_at", "Disputed passage"),
  data_table.column("share", "Share of gap", width: 124, numeric: true),
  data_table.column("owners", "Owners concede", width: 148, numeric: true),
  data_table.column("charterers", "Charterers concede", width: 160, numeric: true),
]

fn row_of(issue: Issue) -> Row {
  Row {
    id: issue.mark.id,
    starts_at: issue.mark.starts_at().zero_pad(8),
    share: issue.price.share,
    owners: issue.price.if_owners_concede,
    charterers: issue.price.if_charterers_concede,
  }
}

pub view Disputes(figures: Figures) {
  live table = data_table.table(
    figures.issues.map(row_of),
    row => "{row.id}",
    columns,
    default_sort: "starts_at",
    is_paged: false,
  )

  if figures.issues.is_empty() {
    <p class="empty">
      "Nothing is in dispute. To contest a mark, open it in the diary and choose “Dispute it”."
    </p>
  } else {
    <data_table.Table table={@table} label="Disputes" class="in-pane disputes">
      view cell(row, field) {
        issue = figures.issue(row.id) else return
        match field {
          "starts_at" => <Passage issue={issue}/>
          "share" => <strong class="share" class.muted={row.share == 0}>
            {wording.amount(row.share)}
          </strong>
          "owners" => <Concede issue={issue} party={:owners}/>
          else => <Concede issue={issue} party={:charterers}/>
        }
      }
    </data_table.Table>
    <p class="footnote">{explain.pricing_note}" Press an amount to settle the dispute that way."</p>
  }
  <Settled marks={figures.case.marks.filter(mark => mark.settled_for() is not none)}/>
}

view Passage(issue: Issue) {
  <div class="passage">
    <div class="row">
      <button class="link" on.click={marking.inspect(issue.mark.id)}>
        {explain.title(issue.mark)}
      </button>
      <span class="badge verdict" class.danger={issue.verdict == :changes_bill}>
        {explain.verdict_title(issue.verdict)}
      </span>
    </div>
    <small class="reason">
      {explain.verdict_reason(issue.verdict) else explain.difference(issue.mark, desk.call.terms)}
    </small>
  </div>
}

view Concede(issue: Issue, party: Party) {
  live change = wording.change(issue.price.concession(party))

  <button
    class="small concede"
    data-party={party}
    aria-label="{party.title} concede {explain.title(issue.mark)}"
    aria-description={@change}
    on.click={desk.change(call => call.concede(issue.mark.id, party))}
  >
    {@change}
  </button>
}

view Settled(marks: List<Mark>) {
  if marks.is_empty() { return }
  <ul class="list settled" aria-label="Settled disputes">
    for mark in marks {
      winner = mark.settled_for() else continue
      <li>
        <button class="link" on.click={marking.inspect(mark.id)}>{explain.title(mark)}</button>
        <span class="badge success">"Settled for the {winner.name}"</span>
        <button
          class="small ghost end"
          aria-label="Reopen {explain.title(mark)}"
          on.click={desk.change_mark(mark.id, it => it.settle(none))}
        >
          "Reopen"
        </button>
      </li>
    }
  </ul>
}
