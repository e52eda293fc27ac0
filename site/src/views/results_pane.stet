// All that follows from the marks.
import ../state/desk
import ./disputes { Disputes }
import ./query_list { QueryList }
import ./summary { Summary }

pub view ResultsPane() {
  <div class="results">
    <Summary/>
    <QueryList/>
    if desk.account.figures is some(figures) { <section><Disputes figures={figures}/></section> }
  </div>
}
