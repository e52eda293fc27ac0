import ../reading/events
import ../reading/tokens { Line }
import ../testing/calls { account_of, call_of, mark_all, suggestions_for }
import ../wording

const showers = "4 Jan\n0100 NOR tendered\n0200 Rain started\n0300 Rain stopped\n0600 Rain started\n0700 Rain stopped"

fn rain(call: Call) -> List<Text> {
  call.marks[1..].map(mark => {
    reading = mark.reading(:charterers)
    end = reading.end else panic("the rain has an end")
    "{wording.period(reading.start.at, end.at)} {end.words}"
  })
}

test "a suggestion goes once it's marked or turned down, and comes back if its mark is removed" {
  var call = mark_all(call_of(showers))
  expect suggestions_for(call).is_empty()
  call.change_mark(2, mark => mark.relabel(:owners, :other))
  expect suggestions_for(call).is_empty()
  call.remove_mark(2)
  expect suggestions_for(call).size == 1
  call.dismiss(suggestions_for(call)[0])
  expect suggestions_for(call).is_empty()
}

test "marking or dismissing one of a phrase's two events leaves the other" {
  var call = call_of("4 Jan\n0100 Rain started, crane 2 failed")
  first = suggestions_for(call)[0]
  if each(true, false) { _ = call.add_mark(first) } else { call.dismiss(first) }
  expect suggestions_for(call).map(event => event.label.name) == ["ship_breakdown"]
}

test "there's only one laytime" {
  var call = mark_all(call_of(showers))
  expect call.add_mark(call.marks[0].reading(:owners)) is none and call.marks.size == 3
}

test "marks follow a corrected time, date or wording" {
  var call = mark_all(call_of(showers))
  call.change_mark(2, mark => mark.dispute(Terms {}))
  call.revise(showers.replace("0300", "0330").replace("0700 Rain stopped", "0700 Rain ceased"))
  expect rain(call)
    == ["Mon 4 Jan 02:00 to 03:30 Rain stopped", "Mon 4 Jan 06:00 to 07:00 Rain ceased"]
  call.revise(call.text.replace("4 Jan", "5 Jan"))
  expect rain(call)
    == ["Tue 5 Jan 02:00 to 03:30 Rain stopped", "Tue 5 Jan 06:00 to 07:00 Rain ceased"]
}

test "a mark doesn't jump to another phrase when its own is deleted" {
  var call = mark_all(call_of(showers))
  call.revise(showers.replace("0300 Rain stopped\n", ""))
  expect rain(call) == rain(mark_all(call_of(showers)))
}

test "a call reads back as it was saved, unless two marks share an id" {
  call = mark_all(call_of(showers))
  saved = json.encode(call)
  expect json.try_decode<Call>(saved) == call
  expect json.try_decode<Call>(saved.replace(`"id":2`, `"id":1`)) is none
}

test "marking one of two periods that start together leaves the other" {
  var call = call_of("4 Jan\nCrane breakdown 1000-1100, {each("1000-1400", "from 1000")}")
  [first, second] = suggestions_for(call) else panic("there are two periods")
  _ = call.add_mark(first)
  expect suggestions_for(call) == [second]
}

test "marking one of a phrase's events twice leaves the other" {
  var call = call_of("4 Jan\n1000 Rain started, crane 2 failed\n1100 Rain stopped")
  [shower, fault] = suggestions_for(call) else panic("there are two events")
  for _ in 0..2 { _ = call.add_mark(shower) }
  expect suggestions_for(call) == [fault]
}

test "cargo work with another end answers only the work on its phrase, and a stoppage the rest" {
  var call = call_of("4 Jan\n1000 Rain started, commenced loading\n1100 Master ashore")
  [shower, work] = suggestions_for(call) else panic("there are two events")
  end = events.anchor(call.diary().phrases[1])
  for _ in 0..2 { _ = call.add_mark(Reading { ..work, end }) }
  expect suggestions_for(call) == [shower]
  _ = call.add_mark(Reading { ..shower, label: :other, end })
  expect suggestions_for(call).is_empty()
}

// A saved call with its nth run of digits replaced, or none if it hasn't so many.
fn with_number(saved: Str, nth: Int, number: Int) -> Text? {
  token = try Line(saved).tokens.filter(token => token.kind == :number).get(nth)
  "{saved[..token.start]}{number}{saved[token.end..]}"
}

test "whatever any number in a call's file is, it's refused or the work goes on" {
  var original = mark_all(call_of("{showers}\n0800 Dense fog"))
  original.terms = Terms { hours: 4, demurrage: 2400 }
  original.approve(original.diary().lines[6])
  original.dismiss(copy original.marks[2].reading(:owners))
  saved = json.encode(original)
  expect with_number(saved, 70, 0) is none

  number = each(Int.min_value(), -1, 0, Int.max_value() - 1, Int.max_value())
  file = with_number(saved, each(0..70), number) else return
  var call = (json.try_decode<Call>(file) else return).up_to_date()
  for _ in 0..2 { _ = call.add_mark(original.marks[1].reading(:owners)) }
  call.revise("0030 Arrived\n{call.text}")
  expect call.marks.size == 5 and account_of(call).figures is not none
}

test "a new mark has an id of its own, whatever ids the others have" (ids: Set<Int>) {
  rain = mark_all(call_of(showers)).marks[1].reading(:owners)
  var call = call_of(showers)
  for id in ids { call.marks.push(Mark { id, position: :agreed(rain) }) }
  for _ in 0..3 { expect call.add_mark(rain) is some(id) and not ids.has(id) }
}
