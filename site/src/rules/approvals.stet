// The clerk's answers that lines are right as they stand, and how those outlast an edit.
import diff
import ../reading/diary_lines { DiaryLine }

// It goes by number as well as words, since the same words may be on another line.
pub data Approval { line_number: Int, text: Text }

pub fn Approval.of(line: DiaryLine) -> Approval {
  Approval { line_number: line.number, text: line.text }
}

// Gives each answer its line's new number, and drops it if that line has changed or gone.
pub fn follow(given: [Approval], before: [DiaryLine], after: [DiaryLine]) -> List<Approval> {
  claim result.size <= given.size
  claim every kept in result { given.any(approval => approval.text == kept.text) }

  edit_made = Edit(before, after)
  given.filter_map(approval => {
    line = try before.first_where(line => Approval.of(line) == approval)
    Approval { ..approval, line_number: try edit_made.new_number(line) }
  })
}

// `kept` has the new numbers of the lines that stayed in place, by their old ones.
type Edit { kept: Map<Int, Int> = Map(), gone: List<DiaryLine> = [], fresh: List<DiaryLine> = [] }

fn Edit.new(before: [DiaryLine], after: [DiaryLine]) -> Edit {
  (old_days, new_days) = (Set.of(before.map(line => line.day)), Set.of(after.map(line => line.day)))
  var made = Edit {}
  for change in diff.items(before.map(line => line.text), after.map(line => line.text)) {
    match change {
      :removed(index) => made.gone.push(before[index])
      :added(index) => made.fresh.push(after[index])
      :same(old_index, new_index) => {
        // A line that's moved past a date can look just like a date that's moved past it.
        (was, now) = (before[old_index], after[new_index])
        is_moved = was.day != now.day and new_days.has(was.day) and old_days.has(now.day)
        if not is_moved { made.kept[was.number] = now.number }
      }
    }
  }

  made
}

// A line that has changed places within its day is followed, if there's no doubt which it is.
fn Edit.new_number(self, line: DiaryLine) -> Int? {
  if @kept.get(line.number) is some(number) { return number }
  [was] = twins(@gone, line) else return none
  [now] = twins(@fresh, line) else return none
  if was == line { now.number } else { none }
}

fn twins(lines: [DiaryLine], line: DiaryLine) -> List<DiaryLine> {
  lines.filter(other => other.text == line.text and other.day == line.day)
}
