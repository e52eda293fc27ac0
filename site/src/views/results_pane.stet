// All that follows from the marks.
import widgets/tabs
import ../rules/account { Figures }
import ../state/desk
import ../state/screen { Detail }
import ./clock_chart { ClockChart }
import ./disputes { Disputes }
import ./query_list { ApprovedLines, QueryList }
import ./sheet_table { SheetTable }
import ./summary { Summary }
import ./terms_form { TermsForm }

pub view ResultsPane() {
  <div class="results" key={desk.open.id}>
    <Summary/>
    <QueryList/>
    <ApprovedLines/>
    <section>
      <tabs.Tabs
        id="details"
        aria-label="Details"
        items={Detail.all}
        selected={screen.detail}
        on.select={screen.show_detail(value)}
      >
        view label(detail) { {detail.title} }
      </tabs.Tabs>
      <tabs.Panel id="details" class="details">
        if screen.detail == :terms {
          <TermsForm/>
        } else if desk.account.figures is some(figures) {
          <Workings figures={figures}/>
        } else {
          <p class="empty">
            "There's nothing to price until the terms are entered and laytime is marked."
          </p>
        }
      </tabs.Panel>
    </section>
  </div>
}

view Workings(figures: Figures) {
  if screen.detail == :sheet {
    <SheetTable figures={figures}/>
  } else {
    <ClockChart figures={figures}/>
    <Disputes figures={figures}/>
  }
}
