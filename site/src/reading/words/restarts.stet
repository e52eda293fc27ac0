// Tells when a phrase says that cargo work started, for the first time or again.
import ./clauses { clauses_in, label_of }
import ./denials { plain_words, says_ended }
import ./talk { before_hearsay }
import ./vocabulary {
  all_negatives, closers, halts, handling, has_any, intentions, is_one_of, negatives,
  past_restart_verbs, restart_verbs, side_jobs,
}

pub fn restarts_work(phrase: Str) -> Bool { says_restart(plain_words(phrase)) }

pub fn says_restart(words: [Text]) -> Bool {
  for clause in clauses_in(before_hearsay(words)) {
    verb = clause.find_last_where(word => is_one_of(word, restart_verbs)) else continue
    is_denied =
      clause[..verb].any(word => is_one_of(word, all_negatives) or is_one_of(word, intentions))
    if not is_denied and (is_all_work(clause) or is_said_of_work(clause, verb)) { return true }
  }

  false
}

fn is_all_work(clause: [Text]) -> Bool {
  label_of(clause) == :work
    and not says_ended(clause)
    and not has_any(clause, halts)
    and not has_any(clause, side_jobs)
    and not has_any(clause, negatives)
}

// Where a clause is about something else too, as "Day shift resumed loading" is, its verb has to
// stand next to the work. In "Rain started loading stopped", each has a verb of its own.
fn is_said_of_work(clause: [Text], verb: Int) -> Bool {
  if not is_one_of(clause[verb], past_restart_verbs) { return false }

  // Both times in "Loading commenced 0800 completed 1400" have those words, and only one starts it.
  has_time = clause.any(word => word == ":" or word.size == 4 and word.to_int() is not none)
  if has_time and says_ended(clause) { return false }
  (before, after) = (clause[..verb], clause[verb + 1..])
  if after.first() is some(object) and is_one_of(object, handling) {
    next = after.first_items(2)
    return not has_any(next, closers) and not has_any(next, side_jobs)
  }

  before.last() is some(subject)
    and is_one_of(subject, handling)
    and (after.is_empty() or not says_ended(before))
}
