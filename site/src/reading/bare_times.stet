// Tells when figures that come after words are the time of an event, as in "Rain started 1400".
import ./time_figures { Stamp }
import ./tokens { Line }
import ./words/cues

const hedges: List<Text> = ["about", "abt", "approx", "around"]
const clause_ends: List<Text> = [",", ";", ".", "and"]

// Figures after one of these say which it is.
const numbered: List<Text> = [
  "no", "number", "berth", "bollard", "buoy", "crane", "hold", "tank", "code", "ref",
]

// `earlier` is the time before these figures on their line.
pub fn follows_event(line: Line, figures: Stamp, earlier: Stamp?) -> Bool {
  limit = earlier?.end else 0
  var end = figures.first
  while end > limit and (line.tokens[end - 1].kind == :sign or line.has_one_of(end - 1, hedges)) {
    end -= 1
  }

  if end == limit or line.has_one_of(end - 1, numbered) { return false }
  var first = end
  while first > limit and not line.has_one_of(first - 1, clause_ends) { first -= 1 }
  if line.at(first) == "total" { return false }
  clause = line.quote(first, end)

  // In "Commenced loading 1200 coils" and "Strike by 1200 dockers", they count what comes next.
  could_count = line.tokens.get(figures.end)?.kind == :word and line.at(figures.end) != "and"
  earlier is not none and not could_count and cues.is_bare_ending(clause)
    or cues.find_with_work_shifts(clause)
      .any(cue => not could_count or cue.act != :mentions and cue.label != :work)
}
