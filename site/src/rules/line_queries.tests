// Lines that hold up the total, from the pasted text to the question.
import ../reading/events
import ../testing/calls { account_of, mark_all, outcome }
import ../testing/usual_call { adding, call_with, pasted, usual_diary }
import ../wording
import ./call { Call }
import ./terms { Label }

test "rain that deducts nothing is queried" {
  line = each("Rain all day", "1400 Heavy rain over the berth", "1100 Rain stopped")
  expect outcome(adding(line)) == ["7,200.00", line]
}

test "a start whose time can't be read is queried with its end, until it's corrected" {
  var call = adding("930 Rain started\n1100 Rain stopped")
  expect outcome(call) == ["7,200.00", "930 Rain started", "1100 Rain stopped"]
  call.revise(call.text.replace("930", "0930"))
  expect outcome(mark_all(call)) == ["6,300.00"]
}

test "rain within a shower, no rain and a forecast aren't queried" {
  lines = """
    1000-1200 Rain
    1100 Heavy rain over the berth
    1300 No rain
    1400 Rain forecast for tonight
    """
  expect outcome(adding(lines)) == ["6,000.00"]
}

table Cause | period: Str        | aside: Str                        | end: Str {
  weather   | "Rain"             | "Heavy showers over the berth"    | "Drizzle ceased"
  breakdown | "Conveyor tripped" | "Fitters attending to a repair"   | "Crane back in service"
  strike    | "Strike"           | "Dockers on strike at both gates" | "Strike ended"
}

type Fate = suggested | marked | turned_down
type Length = Int where 1 <= it <= 3
type Form = period(hours: Length, fate: Fate) | aside | end | untimed | talk

// So few hours that lines often fall within a period, or on its ends.
data Drawn { cause: Cause, hour: Int where 10 <= it <= 14, form: Form }
type Several = List<Drawn> where it.size <= 6

fn Drawn.text(self) -> Text {
  match @form {
    :period(hours, _) => "{@hour}00-{@hour + hours}00 {@cause.period}"
    :aside => "{@hour}00 {@cause.aside}"
    :end => "{@hour}00 {@cause.end}"
    :untimed => "{@cause.aside}"
    :talk => "{@hour}00 Master protests: {@cause.aside}"
  }
}

fn Drawn.is_within(self, other: Drawn) -> Bool {
  other.form is :period(hours, _)
    and other.cause == @cause
    and other.hour <= @hour <= other.hour + hours
}

test "a line about a stoppage is queried, exactly when no period accounts for it" (lines: Several) {
  var call = call_with(lines.map(line => line.text()).join("\n"))
  for event in account_of(call).suggestions {
    drawn = lines.first_where(
      line => line.form is :period(_, _)
        and line.cause.period == event.start.words
        and line.hour == event.start.at / 60 % 24
    )
    match drawn?.form {
      some(:period(_, :suggested)) => {}
      some(:period(_, :turned_down)) => call.dismiss(event)
      else => _ = call.add_mark(event)
    }
  }

  lost = lines.filter(line => {
    line.form == :untimed
      or line.form is :aside | :end and not lines.any(other => line.is_within(other))
  })

  expect outcome(call)[1..] == lost.map(line => line.text())
}

test "a line is queried for any trouble that it names" {
  line = each(
    "1400 Rain continuing",
    "1400 Dense fog",
    "Crane 2 out of order since morning",
    "Heavy rain all day, Master protests",
    "No rain until noon, then showers",
    "1400 Master protests; 1500 heavy rain over the berth",
    "0900 Anchored, heavy rain over the anchorage",
    "4 Jan 2027 - dockers on strike",
  )
  expect outcome(adding(line)).has(line)
}

test "but not for talk, fine weather or a pilot who's back" {
  line = each(
    "No rain",
    "No breakdowns",
    "Weather: fine",
    "Master's remark: heavy rain all day",
    "1400 Letter of protest about the strike",
    "Rain expected to continue",
    "1400 Pilot back on board",
    "Meal break 1000-1030, 1400-1430, light rain",
  )
  expect outcome(adding(line)) == ["7,200.00"]
}

test "lines are queried from the first date on, even before the first time" {
  var call = adding("")
  call.revise("Terms: weather working days\n" + call.text.replace("0600", "Rain all day\n0600"))
  expect outcome(call) == ["7,200.00", "Rain all day"]
}

test "words that are on the line after their time have that time" {
  expect outcome(adding("1000-1200\nRain\n1100\nHeavy rain over the berth")) == ["6,000.00"]
  expect outcome(adding("1100\nHeavy rain over the berth"))[1..] == ["Heavy rain over the berth"]
}

test "a shower that has no end covers no later line, though it's turned down" {
  var call = call_with("1000 Rain started\n1500 Heavy rain over the berth")
  call.dismiss(account_of(call).suggestions[2])
  expect outcome(mark_all(call)) == ["7,200.00", "1500 Heavy rain over the berth"]
}

test "a stoppage that's marked by hand answers a line, and cargo work doesn't" {
  var call = adding("1300 Hatches closed\n1400 Heavy rain over the berth\n1500 Hatches opened")
  [_, _, closed, rain, opened, _] = call.diary().phrases.map(events.anchor) else panic("six times")
  (label, start, is_answered) = each(
    (Label.rain, closed, true),
    (Label.other, rain, true),
    (Label.strike, closed, false),
    (Label.work, rain, false),
  )
  id = call.add_mark(Reading { label, start, end: opened }) else panic("it isn't laytime")
  if each(false, true) { call.change_mark(id, mark => mark.dispute(terms.Terms {})) }
  expect account_of(call).is_final == is_answered
  call.remove_mark(id)
  expect outcome(call) == ["7,200.00", "1400 Heavy rain over the berth"]
}

fn headed(heading: Str) -> Call { pasted(usual_diary.replace("5 Jan 2027", heading)) }

test "a day that isn't read as a heading is queried, until it's written as one" {
  heading = each("Log for 5 Jan", "5/1", "Tuesday")
  var call = headed(heading)
  expect outcome(call) == ["−3,600.00", heading]
  call.revise(usual_diary)
  expect outcome(call) == ["7,200.00"]
}

test "a weekday beside its date isn't" {
  expect outcome(headed(each("Tuesday\n5 Jan 2027", "5 Jan 2027\nTuesday"))) == ["7,200.00"]
}

type Heading = plain | in_words | figures | dotted | weekday | short_weekday | weekday_and_figures

// Each day has its heading, and perhaps an entry.
type Days = List<(Heading, Bool)> where it.size <= 5

fn Heading.write(self, day: Int) -> Text {
  weekday = ["Tuesday", "Wednesday", "Thursday", "Friday", "Saturday"][day - 5]
  match self {
    :plain => "{day} Jan 2027"
    :in_words => "Log for {day} Jan"
    :figures => "{day}/1"
    :dotted => "-- {day}.1 --"
    :weekday => weekday
    :short_weekday => "{weekday[..3]}:"
    :weekday_and_figures => "{weekday} {day}/1"
  }
}

test "every entry is on the day that it's written under, or else that heading is queried" (
  days: Days,
) {
  var text = "4 Jan 2027\n0600 NOR tendered"
  for index, (heading, has_entry) in days {
    text.add("\n{heading.write(5 + index)}")
    if has_entry { text.add("\n{10 + index}00 Draft checked") }
  }

  call = pasted("{text}\n10 Jan 1800 Completed loading")
  queried = outcome(call)[1..].list()
  for phrase in call.diary().phrases.filter(phrase => phrase.words == "Draft checked") {
    index = phrase.at / 60 % 24 - 10
    is_misplaced = wording.date_of(phrase.at).day != 5 + index
    expect queried.has(days[index].0.write(5 + index)) == is_misplaced
  }

  if days.all(((heading, has_entry)) => heading == :plain or not has_entry) {
    expect queried.is_empty()
  }
}

test "a line that has another date in it is queried, even if there's no such day" {
  line = each("Master's letter of 2 Jan refers", "Log for 31/02/2027", "Log for 4 Jan and 5 Jan")
  expect outcome(adding("{line}\n0900 Draft checked")) == ["7,200.00", line]
}

test "one isn't if it names the running day, or only speaks of a weekday, or no time follows" {
  line = each("Log for 4 Jan", "4/1", "Monday", "Crew change on Tuesday", "1/3 gangs", "45-60")
  expect outcome(adding("{line}\n0900 Draft checked")) == ["7,200.00"]
  expect outcome(adding("Log for 5 Jan\n5 Jan 0100 Draft checked")) == ["7,200.00"]
  expect outcome(adding("Log for 6 Jan")) == ["7,200.00"]
}

test "a line with two things wrong has one query, which gives both" {
  [query] = account_of(adding("Rain on 5 Jan\n0900 Draft checked")).queries else panic("it's one")
  expect query is :unclear_line(_, [:passed_by, :hides_day])
}

test "a period that looks like a slip is billed as it's read, but queried" {
  expect outcome(adding("1500-1400 Rain")) == ["−3,300.00", "1500-1400 Rain"]
  expect outcome(adding("0900-0900 Rain")) == ["7,200.00", "0900-0900 Rain"]
  expect outcome(adding("1800-0600 Rain")) == ["0.00"]
}

test "a period is final if it runs forwards, or overnight for up to twelve hours, or has its date" {
  (from, to) = (each(0..=24) * 100, each(0, 1, 559, 600, 601, 1200, 1201, 2359, 2400))
  (start, end) = (from / 100 * 60, to / 100 * 60 + to % 100)
  period = "{from.zero_pad(4)}-{to.zero_pad(4)}"
  is_plain = start < end or 0 < end + 1440 - start <= 720
  line = each("{period} Rain", "Strike 0830-0900, {period}", "4 Jan {period} Meal break")
  expect outcome(adding(line))[1..] == if is_plain { List<Text>() } else { [line] }
  expect outcome(adding("Rain {period.replace("-", " to 6 Jan ")}")).size == 1
}
