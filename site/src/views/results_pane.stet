// All that follows from the marks.
import widgets/tabs
import ../state/desk
import ../state/screen { Detail }
import ./clock_chart { ClockChart }
import ./disputes { Disputes }
import ./query_list { QueryList }
import ./sheet_table { SheetTable }
import ./summary { Summary }
import ./terms_form { TermsForm }

pub view ResultsPane() {
  <div class="results">
    <Summary/>
    <QueryList/>
    if desk.account.figures is some(figures) { <ClockChart figures={figures}/> }
    <section>
      <tabs.Tabs
        id="details"
        aria-label="Details"
        items={Detail.all}
        selected={screen.detail}
        on.select={screen.show_detail(value)}
      >
        view label(detail) { {detail.title} }
      </tabs.Tabs>
      <tabs.Panel id="details" class="details">
        if screen.detail == :terms {
          <TermsForm/>
        } else if desk.account.figures is some(figures) {
          if screen.detail == :disputes {
            <Disputes figures={figures}/>
          } else {
            <SheetTable figures={figures}/>
          }
        } else {
          <p class="empty">
            "There's nothing to price until the terms are entered and laytime is marked."
          </p>
        }
      </tabs.Panel>
    </section>
  </div>
}
