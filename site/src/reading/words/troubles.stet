// Finds the bad weather, breakdowns and strikes that a line names, for which it may be queried.
import ../../rules/terms { Label }
import ./denials
import ./talk { before_hearsay }
import ./vocabulary { bad_weather, breakdowns, is_one_of, strikes, words_of }

// What a line can't name without a stoppage to show for it.
pub type Trouble = bad_weather | breakdown | strike

// The trouble that a stoppage with this label is down to.
pub fn behind(label: Label) -> Trouble? {
  match label {
    :rain => :bad_weather
    :strike => :strike
    else => if label.is_breakdown() { :breakdown } else { none }
  }
}

// The troubles that a phrase names, whether or not it starts or ends an event. "Rain continuing"
// starts none, but isn't only talk.
pub fn named_in(phrase: Str) -> List<Trouble> {
  said = before_hearsay(words_of(phrase).filter(word => not word.starts_with("continu")))
  var named = List<Trouble>()
  for index, word in said {
    if denials.denies_trouble(said, index) { continue }

    is_back_in = word == "back" and said.get(index + 1) == "in"
    if is_one_of(word, bad_weather) { named.push(:bad_weather) }
    if is_one_of(word, breakdowns) or is_back_in { named.push(:breakdown) }
    if is_one_of(word, strikes) { named.push(:strike) }
  }

  named
}
