import ../testing/calls { account_of, outcome }
import ../testing/usual_call { adding, diary_with }
import ./call { Call }

const rain = "Rain all day"

fn queried(call: Call) -> List<DiaryLine> {
  account_of(call).queries.filter_map(query => {
    if query is :unclear_line(line, _) { line } else { none }
  })
}

fn approving_first(lines: Str) -> Call {
  var call = adding(lines)
  call.approve(queried(call)[0])
  call
}

// The numbers of the lines that are queried after an edit. The gap in the diary begins at line 4.
fn after_edit(lines: Str, old_text: Str, new_text: Str) -> List<Int> {
  var call = approving_first(lines)
  expect call.text.contains(old_text)
  call.revise(call.text.replace(old_text, new_text))
  queried(call).map(line => line.number)
}

test "answering that a line is right makes the same bill final, until the answer is taken back" {
  line = each(rain, "1400 Heavy rain over the berth", "1100 Rain stopped")
  var call = approving_first(line)
  expect outcome(call) == ["7,200.00"]
  call.withdraw(copy call.approved[0])
  expect outcome(call) == ["7,200.00", line]
}

test "an answer isn't for the same words on another line" {
  between = each("5 Jan 2027", "0900 Pilot on board", "")
  expect queried(approving_first("{rain}\n{between}\n{rain}")).map(line => line.number) == [6]
}

test "an answer outlasts edits to other lines" {
  (old_text, new_text) = each(
    ("0800", "0700 All fast\n0800"),
    ("0600 NOR tendered\n", ""),
    ("4 Jan 2027", "MV Kallang\n\n3 Jan 2027"),
    ("2027", "2026"),
    ("0800 Commenced loading\n{rain}", "{rain}\n0800 Commenced loading"),
    (
      "0600 NOR tendered\n0800 Commenced loading\n{rain}",
      "{rain}\n0600 NOR tendered\n0800 Commenced loading",
    ),
  )
  expect after_edit(rain, old_text, new_text).is_empty()
}

test "it lapses if its line is changed, or moved to another day" {
  expect after_edit(rain, rain, "Rain all night") == [4]
  expect after_edit(rain, "{rain}\n5 Jan 2027", "5 Jan 2027\n{rain}") == [5]
  expect after_edit("5 Jan\n{rain}", "5 Jan\n{rain}", "{rain}\n5 Jan") == [4]
  expect after_edit("{rain}\n5 Jan\n{rain}", "{rain}\n5 Jan\n", "5 Jan\n") == [5]
  var call = approving_first(rain)
  original = copy call.text
  for text in [original.replace(rain, "Dry"), original] { call.revise(text) }
  expect outcome(call) == ["7,200.00", rain]
}

test "nor does it pass to a line with the same words that's added" {
  expect after_edit(rain, "0800", "{rain}\n0800") == [3]
  expect after_edit(rain, "1800", "{rain}\n1800") == [6]
}

// Each hour has an entry of its own, and may have the same line about rain after it.
type Fate = absent | unanswered | answered | added | deleted | reworded
type Hours = List<(Fate, Bool)> where it.size <= 8

// If a day loses one line and gains one with the same words, that line has moved.
fn is_a_move(hours: Hours, index: Int) -> Bool {
  first = hours[..index + 1].find_last_where(hour => hour.1) else 0
  rest = hours[index + 1..].find_where(hour => hour.1) else hours.size - index - 1
  day = hours[first..index + 1 + rest]
  day.count(hour => hour.0 == :added) == 1
    and day.count(hour => hour.0 is :deleted | :reworded) == 1
}

test "after any edit, just the lines that were answered and left alone are still answered" (
  hours: Hours,
) {
  var before = List<Text>(), after = List<Text>(), answered = List<Int>(), open = List<Int>()
  for index, (fate, begins_day) in hours {
    entry = "{if begins_day { "{5 + index} Jan " } else { "" }}{10 + index}00 Draft checked"
    for line in [entry, "{10 + index}30 Log signed"] {
      before.push(line)
      after.push(line)
    }

    if fate is not (:absent | :added) { before.push(rain) }
    if fate is :answered | :deleted | :reworded { answered.push(3 + before.size) }
    if fate is not (:absent | :deleted) {
      after.push(if fate == :reworded { "Hail storm" } else { rain })
    }

    if fate is :unanswered | :reworded or fate == :added and not is_a_move(hours, index) {
      open.push(3 + after.size)
    }
  }

  var call = adding(before.join("\n"))
  for line in queried(call) {
    if answered.has(line.number) { call.approve(line) }
  }

  call.revise(diary_with(after.join("\n")))
  expect queried(call).map(line => line.number) == open
}
