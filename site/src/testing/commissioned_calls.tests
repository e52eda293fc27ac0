// Calls whose contracts have a commission.
import ../example
import ../rules/call { Call }
import ../rules/terms { Commission, Hours, Terms }
import ./calls { call_of, mark_all }
import ./usual_call { usual_diary, usual_terms }

pub fn example_at(commission: Commission) -> Call {
  var call = example.call()
  call.terms.commission = commission
  call
}

// It uses 25 hours and a minute.
pub fn short_call(hours: Hours, commission: Commission) -> Call {
  terms = Terms { ..usual_terms, hours, commission }
  mark_all(call_of(usual_diary.replace("1800", "0701"), terms: terms))
}
