import ../testing/calls { account_of, call_of, suggestions_for }
import ../wording
import ./call { Call, Dismissal }
import ./marks { Mark, Reading }

// Hours and minutes on 4 Jan 2027.
fn quoting(clock: Int, words: Str) -> Anchor {
  Anchor { at: 20_822 * 1440 + clock / 100 * 60 + clock % 100, words }
}

fn saved(lines: Str, start: Anchor, end: Anchor) -> Call {
  Call {
    ..call_of("4 Jan 2027\n{lines}"),
    marks: [Mark { id: 1, position: :agreed(Reading { label: :rain, start, end }) }],
  }
}

// What a mark from 14:00 to 15:00 quotes, once its call is up to date.
fn renewed(lines: Str, old_words: Str) -> Text {
  call = saved(lines, quoting(1400, old_words), quoting(1500, old_words)).up_to_date()
  reading = call.marks[0].reading(:owners)
  "{reading.start.words} | {reading.end?.words else "?"}"
}

// Each of these has the words that the first edition gave.
test renewed {
  "1400\t1500\t01:00\tRain", "01:00 Rain"                         => "Rain | Rain"
  "1400\t1500\t01:00\nRain", "01:00"                              => "Rain | Rain"
  "Rain 1000-1130, 1400-1500", ""                                 => "Rain | Rain"
  "1400-1500 & 1600-1700 Rain", "&"                               => "Rain | Rain"
  "1000-1130 / 1400-1500  Rain", "/ 1400-1500 Rain"               => "Rain | Rain"
  "Rain 1000-1130 1400-1500", "Rain 1000-1130 1400-1500"          => "Rain | Rain"
  "Rain 1000-1130, 1400-1500\nHatches closed.", "Hatches closed." => "Rain | Rain"
  "Rain 1000-1130, 1400-1500, hatches closed", "hatches closed"   => "Rain | Rain"
  "1400 Crane failed\n1400-1500, 1600-1700 Rain", ""              => "Rain | Rain"
  "1300-1400, 1200-1230 Strike, 1400-1500, 1600-1700 Rain", ""    => "Rain | Rain"
  "1500-1600, 1700-1800 Strike, 1400-1500, 1900-2000 Rain", ""    => "Rain | Rain"
}

test "a mark on a period with no end takes the words that the second edition didn't give it" {
  (line, old_words) =
    each(("Rain 1000-1130, 1400-", ""), ("Rain from 1400 onwards", "Rain from 1400 onwards"))
  end = Anchor { ..quoting(1500, "Agent"), is_typed: true }
  call = Call { ..saved(line, quoting(1400, old_words), end), edition: each(1, 2) }.up_to_date()
  expect call.marks[0].reading(:owners)
    == Reading { label: :rain, start: quoting(1400, "Rain"), end }
}

test "a mark whose words had a time in them takes those that are left" {
  line = "Rain 1400-1500; crane 2 broke down 1600"
  call = Call { ..saved(line, quoting(1400, line), quoting(1500, line)), edition: each(1, 2, 3) }
  expect call.up_to_date().marks[0].reading(:owners)
    == Reading { label: :rain, start: quoting(1400, "Rain"), end: quoting(1500, "Rain") }
}

test "what the second edition read as it's read today is left alone" {
  start = quoting(1400, "Rain")
  call = Call { ..saved("1400-1500 Rain forecast", start, start), edition: each(2, 3) }
  expect call.up_to_date().marks == call.marks
}

test "a mark whose phrase had been deleted doesn't take another at the same time" {
  expect renewed("Rain 1000-1130, 1400-1500", "Crane failed") == "Crane failed | Crane failed"
  expect renewed("1400 Rain started\n1500 Rain stopped", "Rain") == "Rain | Rain"
}

test "a mark that ended on a length keeps its time" {
  call = saved("1400\t1500\t01:00\tRain", quoting(1400, "01:00 Rain"), quoting(2500, "01:00 Rain"))
  expect call.up_to_date().marks[0].reading(:owners).end == quoting(2500, "01:00 Rain")
}

test "a call is only brought up to date once" {
  var call = saved("1400-1500 Rain", quoting(1400, "Rain"), quoting(1500, "Rain")).up_to_date()
  call.revise("4 Jan 2027\n1400-1500 Rain forecast\n1400-1500 Meal break")
  expect call.up_to_date().marks[0].reading(:owners).start.words == "Rain"
}

test "a suggestion that was turned down stays turned down" {
  start = quoting(1000, "/ 1400-1500 Rain")
  call = Call {
    ..saved("1000-1130 / 1400-1500 Rain", start, start),
    marks: [],
    dismissed: [Dismissal { start, label: :rain }],
  }.up_to_date()

  offered = suggestions_for(call)
  expect offered.map(event => wording.time_of_day(event.start.at)) == ["14:00"]
}

test "a shower that was marked on the wrong day stays there, and is queried" {
  call = Call {
    ..saved("Rain 1800-0600, 0700-0800", quoting(700, "Rain"), quoting(800, "Rain")),
    edition: each(1, 4),
  }

  opened = account_of(call.up_to_date())
  expect opened.call.marks == call.marks
  expect opened.queries.any(query => query is :flawed(_, _, :lost_phrase(:start)))
  expect opened.suggestions.map(event => wording.moment(event.start.at))
    == ["Mon 4 Jan 18:00", "Tue 5 Jan 07:00"]
}
