// All that follows from the marks.
import ./query_list { QueryList }
import ./summary { Summary }

pub view ResultsPane() {
  <div class="results">
    <Summary/>
    <QueryList/>
  </div>
}
