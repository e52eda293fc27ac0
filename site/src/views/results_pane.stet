// All that follows from the marks.
import ./summary { Summary }

pub view ResultsPane() {
  <div class="results">
    <Summary/>
  </div>
}
