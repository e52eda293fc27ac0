// Lines that list several periods, from the pasted text to the bill.
import ../rules/terms { Label }
import ../testing/usual_call { bill, phrases, stoppages, words }
import ../wording

const two_showers: List<Text> = ["rain Mon 4 Jan 10:00-11:30", "rain Mon 4 Jan 14:00-15:00"]

test "a day's rain on one line is all counted" {
  line = "Rain: 1015-1100, 1420-1535, 2210-2330"
  expect bill(line) == "5,200.00"
  expect words(line) == List.filled(6, "Rain")
  expect stoppages(line)
    == ["rain Mon 4 Jan 10:15-11:00", "rain Mon 4 Jan 14:20-15:35", "rain Mon 4 Jan 22:10-23:30"]
}

test "periods can be parted in many ways" {
  line = each(
    "1000-1130 & 1400-1500 Rain",
    "1000-1130 and 1400-1500 Rain",
    "1000-1130 / 1400-1500 Rain",
    "Rain from 1000 to 1130 and from 1400 to 1500",
    "Rain 10:00-11:30; 14:00-15:00",
    "Rain 1000-1130 1400-1500",
    "Rain 1000/1130, 1400/1500",
  )
  expect stoppages(line) == two_showers and bill(line) == "5,700.00"
  expect words(line) == List.filled(4, "Rain")
  expect phrases(line).map(phrase => phrase.edge.name) == ["from", "until", "from", "until"]
}

test "a list runs on past midnight" {
  line = "Rain 2000-2130, 2300-0100, 0300-0400"
  expect stoppages(line) == [
    "rain Mon 4 Jan 20:00-21:30",
    "rain Mon 4 Jan 23:00-Tue 5 Jan 01:00",
    "rain Tue 5 Jan 03:00-04:00",
  ]
  expect bill(line) == "4,500.00"
}

test "a period takes the words before it if the line begins with words, or else those after it" {
  line = each(
    "Rain 1000-1130, 1400-1500, shore conveyor breakdown 1600-1700, 1800-1900",
    "1000-1130, 1400-1500 Rain, 1600-1700, 1800-1900 shore conveyor breakdown",
  )
  expect stoppages(line)
    == two_showers
      + ["shore_breakdown Mon 4 Jan 16:00-17:00", "shore_breakdown Mon 4 Jan 18:00-19:00"]
  expect bill(line) == "5,100.00"
}

test "the next untimed line supplies words only to a line that has none" {
  noted = "Rain: 1000-1130, 1400-1500\nHatches were closed each time."
  expect words(noted) == List.filled(4, "Rain") and bill(noted) == "5,700.00"
  expect phrases(noted).flat_map(phrase => phrase.notes) == ["Hatches were closed each time."]
  expect bill(each("1000-1130, 1400-1500\nRain", "1000-1130 & 1400-1500\nRain")) == "5,700.00"
}

test "a period can begin where the last one ended" {
  line = "05/01/2027 0000-0100 0100-0200 Rain"
  expect stoppages(line) == ["rain Tue 5 Jan 00:00-01:00", "rain Tue 5 Jan 01:00-02:00"]
  expect bill(line) == "6,000.00"
}

test "a period with no words after it, on a line that begins with a time, takes those before" {
  line = each(
    "1000-1130 Rain, 1400-1500",
    "Mon 4 Jan; 1000-1130 Rain 1400-1500",
    "0900 Hatches opened, rain 1000-1130, 1400-1500",
  )
  expect stoppages(line) == two_showers
}

test "a period's words can have a comma of their own" {
  line = each(
    "Shifting 0900-0930, Rain, hatches closed 1000-1130, 1400-1500",
    "0900-0930 Shifting, 1000-1130 Rain, hatches closed & 1400-1500",
  )
  expect words(line)
    == List<Text>.filled(2, "Shifting") + List<Text>.filled(4, "Rain, hatches closed")
}

test "an aside doesn't cost a period its words" {
  line = each(
    "Rain 1000-1130 (heavy), 1400-1500",
    "Rain 1000-1130 (1.5 hrs), 1400-1500 (1 hr)",
    "Rain from 1000-1130 then from 1400-1500",
    "Rain from 1000 to 1130 with more from 1400 to 1500",
    "Rain 1000-1130, 1400-1500 (hatches closed)",
  )
  expect stoppages(line) == two_showers
  expect words("Rain 1000-1130 (heavy), 1400-1500")[2] == "Rain (heavy)"
}

test "a remark after a list is a note" {
  line = "Rain 1000-1130, 1400-1500, hatches closed"
  expect words(line) == List.filled(4, "Rain") and phrases(line)[3].notes == ["hatches closed"]
}

test "a period that has words of its own takes no others" {
  expect words("Stopped 1000-1130 and 1400-1500 for rain")
    == ["Stopped", "Stopped", "for rain", "for rain"]
  expect stoppages("Stoppages: 1000-1130, Rain; 1400-1500, Strike")
    == ["rain Mon 4 Jan 10:00-11:30", "strike Mon 4 Jan 14:00-15:00"]
}

test "a time on a line with no periods still takes its words from the next line" {
  expect words("1400 Rain started; 1530\nRain stopped") == ["Rain started", "Rain stopped"]
  expect words("Rain 1000-1130; 1530\nHatches opened") == ["Rain", "Rain", ""]
}

test "the lines after a list go on from its last period" {
  line = each("Rain 1000-1130, 2300-0100, 0300-0400", "Rain 1015-1100, 2210-2330")
  expect stoppages("{line}\n0500-0600 Strike").last() == "strike Tue 5 Jan 05:00-06:00"
}

test "a list of the whole day's rain doesn't push the rest of that day into the next" {
  lines = "Rain 0830-0900, 2200-2300\n0930-1000 Strike"
  expect stoppages(lines)[1] == "strike Mon 4 Jan 09:30-10:00"
  expect phrases(lines).all(phrase => phrase.day_flag is none)
}

test "a shower that's listed after a night of rain is on the morning after, with no warning" {
  line = each(
    "Rain 1800-0600, 0700-0800",
    "1800-0600 & 0700-0800 Rain",
    "Rain 1800-0600, rain 0700-0800",
    "Rain 1800-0600 (heavy), 0700-0800",
    "Rain from 1800 to 0600 with more from 0700 to 0800",
    "1800-0600, 0700-0800\nRain",
  )
  expect stoppages(line) == ["rain Mon 4 Jan 18:00-Tue 5 Jan 06:00", "rain Tue 5 Jan 07:00-08:00"]
  expect phrases(line).all(phrase => phrase.day_flag is none)
  expect stoppages("Rain 1800-0600, from 0700")[1] == "rain Tue 5 Jan 07:00-?"
}

test "but not one with other words, a date or a line of its own" {
  expect stoppages("Rain 2200-0100, shore conveyor breakdown 1400-1500")[0]
    == "shore_breakdown Mon 4 Jan 14:00-15:00"
  lines = each("Rain 1800-0600, 4 Jan 0700-0800", "Rain 1800-0600\nRain 0700-0800")
  expect stoppages(lines)[0] == "rain Mon 4 Jan 07:00-08:00"
  expect stoppages("Rain 1800-0600, 0700-0800\n2000-2100 Strike")
    .has("strike Mon 4 Jan 20:00-21:00")
}

test "a period that could be on either of two days is flagged" {
  unclear = each("Rain 1800-0600, strike 0700-0800", "Rain 1800-2400, 0700-0800")
  expect phrases(unclear).any(phrase => phrase.shown_flag() == :period_out_of_order)
  line = each("Rain 1400-1500, strike 1000-1100", "Rain 2300-0100, strike 2330-2345")
  expect phrases(line).all(phrase => phrase.day_flag is none)
}

test "figures that could be a year are one, in a list as on a line of their own" {
  line = each("5 Jan 2028 – 2100 Rain", "1000-1130, 5 Jan 2028 – 2100 Rain")
  expect phrases(line).any(phrase => wording.date_of(phrase.at).year == 2028)
}

table Cause | words: Str                 | label: Label {
  rain      | "Rain"                     | :rain
  conveyor  | "shore conveyor breakdown" | :shore_breakdown
  crane     | "Crane No. 2 failed"       | :ship_breakdown
  strike    | "Dockers' strike"          | :strike
}

table Parting | text: Str {
  comma       | ", "
  tight_comma | ","
  semicolon   | "; "
  word        | " and "
  comma_word  | ", and "
  ampersand   | " & "
  slash       | " / "
  space       | " "
  tab         | "\t"
}

table Link    | opening: Str | middle: Str | is_dash: Bool {
  dash        | ""           | "-"         | true
  spaced_dash | ""           | " – "       | true
  from_dash   | "from "      | "-"         | true
  slash       | ""           | "/"         | false
  from_to     | "from "      | " to "      | false
  between     | "between "   | " and "     | false
}

table Figures | point: Str | suffix: Str {
  plain       | ""         | ""
  colon       | ":"        | ""
  dot         | "."        | ""
  hours       | ""         | " hrs"
}

table Column | opening: Str | closing: Str {
  tab        | "\t"         | ""
  space      | " "          | ""
  bar        | " | "        | ""
  equals     | " = "        | ""
  brackets   | " ("         | ")"
}

// The ways to write a period with no end.
table Open    | opening: Str | closing: Str {
  dash        | ""           | "-"
  spaced_dash | ""           | " –"
  unknown     | ""           | "-?"
  onwards     | ""           | " onwards"
  from        | "from "      | ""
  from_dash   | "from "      | "-"
  since       | "since "     | ""
}

table Day | text: Str {
  unsaid  | ""
  fourth  | "04/01/2027 "
  fifth   | "5 Jan "
}

// Times are whole half hours, so periods often touch, overlap, go backwards and pass midnight.
type HalfHour = Int where 0 <= it < 48

data Drawn {
  cause: Cause,
  day: Day,
  from: HalfHour,
  until: HalfHour,
  link: Link,
  figures: Figures,
  parting: Parting,
}

type Several = List<Drawn> where 1 <= it.size <= 5

fn Figures.write(self, time: HalfHour) -> Text {
  "{(time / 2).zero_pad(2)}{@point}{(time % 2 * 30).zero_pad(2)}{@suffix}"
}

// The periods on one line. A cause is named once for each run of periods that share it.
// `opens` says which of them are written without their ends.
fn listed(
  periods: [Drawn],
  words_lead: Bool,
  lengths: Column? = none,
  opens: [Open?] = [],
) -> Text {
  var line = ""
  for index, period in periods {
    open: Open? = opens.get(index) else none
    if periods.get(index - 1) is some(before) {
      is_dashed = period.link.is_dash
        and before.link.is_dash
        and (opens.get(index - 1) else none) is none
        and open is none | some(:dash | :from_dash)
      needs_sign = period.parting is :space | :tab and not is_dashed
      line.add(if needs_sign { ", " } else { period.parting.text })
    }

    if words_lead and periods.get(index - 1)?.cause != period.cause {
      line.add("{period.cause.words} ")
    }

    line.add(open?.opening else period.link.opening)
    line.add(period.day.text)
    line.add(period.figures.write(period.from))
    line.add(open?.closing else "{period.link.middle}{period.figures.write(period.until)}")
    if lengths is some(column) {
      length = period.figures.write((period.until - period.from).floor_mod(48))
      line.add("{column.opening}{length}{column.closing}")
    }

    if not words_lead and periods.get(index + 1)?.cause != period.cause {
      line.add(" {period.cause.words}")
    }
  }

  line
}

// A date in a list reaches the periods after it. On a line of its own, that takes a heading.
fn on_its_own(period: Drawn, words_lead: Bool, open: Open? = none) -> Text {
  "{period.day.text}\n{listed([period], words_lead, opens: [open])}".trim()
}

// Whether a period is on the day after a night with its own words, where a line wouldn't be.
fn runs_on_from_a_night(periods: [Drawn], opens: [Open?] = []) -> Bool {
  for index in 1..periods.size {
    (night, next) = (periods[index - 1], periods[index])
    is_night = 0 < night.until < night.from and (opens.get(index - 1) else none) is none
    if is_night
        and next.cause == night.cause
        and next.day == :unsaid
        and next.from >= max(night.until, night.from - 24) {
      return true
    }
  }

  false
}

test "periods on one line read as they do one to a line" (periods: Several, words_lead: Bool) {
  together = listed(periods, words_lead)
  apart = periods.map(period => on_its_own(period, words_lead)).join("\n")
  if not runs_on_from_a_night(periods) {
    expect stoppages(together) == stoppages(apart) and bill(together) == bill(apart)
  }

  expect bill(together) is not none

  // No period goes missing, whichever way it's written.
  expect words(together).sorted()
    == periods.flat_map(period => List.filled(2, "{period.cause.words}")).sorted()
  expect stoppages(together).map(event => "{event.cut(' ').0}").sorted()
    == periods.map(period => "{period.cause.label.name}").sorted()
}

// Each shower has a dry spell before it and a length, in half hours.
type Showers = List<(HalfHour, HalfHour)> where 2 <= it.size <= 5

test "showers that are listed as they fell keep their days, if every midnight was wet" (
  showers: Showers,
  words_lead: Bool,
) {
  var periods = List<Drawn>(), fell = List<Int>(), now = 1
  for (dry, length) in showers {
    from = now + dry % (48 - now % 48)
    now = if (from + length) % 48 == 0 { from + length - 1 } else { from + length }
    fell.extend([from, now])
    periods.push(Drawn {
      cause: :rain,
      day: :unsaid,
      from: from % 48,
      until: now % 48,
      link: :dash,
      figures: :plain,
      parting: :comma,
    })
  }

  read = phrases(listed(periods, words_lead))
  expect read.map(phrase => phrase.at / 30 - 20_822 * 48) == fell
  expect read.all(phrase => phrase.day_flag != :period_out_of_order)
}

test "a period with no end is queried, wherever it is in a list" (
  periods: Several,
  words_lead: Bool,
  open: Open,
  place: u8,
) {
  at = Int(place) % periods.size

  // In "0000-0100 / 0100 – Rain", README.md's rule makes the last figure a length.
  is_length = periods.get(at - 1) is some(before)
    and periods[at].parting == :slash
    and periods[at].from == (before.until - before.from).floor_mod(48)
  if open == :spaced_dash and is_length { return }

  opens: List<Open?> = List.filled_by(periods.size, index => if index == at { open } else { none })
  together = listed(periods, words_lead, opens: opens)
  apart = List.filled_by(periods.size, index => {
    on_its_own(periods[index], words_lead, open: opens[index])
  })

  expect bill(together) is none

  // "1400 – Rain" is an ordinary entry, whose day goes by the time before it.
  if (words_lead or open != :spaced_dash) and not runs_on_from_a_night(periods, opens: opens) {
    expect stoppages(together) == stoppages(apart.join("\n"))
  }

  expect stoppages(together).size == periods.size
  expect stoppages(together)
      .filter(event => event.ends_with("?"))
      .map(event => "{event.cut(' ').0}")
    == ["{periods[at].cause.label.name}"]
}

test "a column of lengths makes no phrase" {
  row = "1400\t1500\t01:00\tRain"
  expect phrases(row).map(phrase => wording.moment(phrase.at))
    == ["Mon 4 Jan 14:00", "Mon 4 Jan 15:00"]
  expect words(row) == ["Rain", "Rain"] and bill(row) == "6,600.00"
}

test "a length can be written in many ways, and isn't part of the words" {
  row = each(
    "| 1400 | 1530 | 01:30 | Rain |",
    "Rain 1400-1530 0130",
    "Rain\t14:00\t15:30\t1:30:00",
    "1400 / 1530 / 1h30 Rain",
    "1400\t1530\t1.30 hrs\nRain",
    "04/01/2027 1700\t06/01/2027 0800\t39:00\tRain",
    "Rain from 2300 to 5 Jan 0100 (02:00)",
    "0000-2400 24:00 Rain",
  )
  expect words(row) == ["Rain", "Rain"]
}

test "a figure isn't a length unless it equals one and comes straight after the period" {
  expect phrases("1400\t1500\t01:30\tRain").size == 3
  expect phrases("04/01/2027 1700\t06/01/2027 0800\t15:00\tRain").size == 3
  expect phrases("0000-0100 Rain 01:00 Hatches opened").size == 3
  expect words("Rain 0000-0100, 0100 Hatches opened") == ["Rain", "Rain", "Hatches opened"]
  expect words("0000-1200 1200 MT loaded") == ["1200 MT loaded", "1200 MT loaded"]
}

test "nor is a figure that begins a period of its own" {
  line = each("0000-0100 / 0100-0200", "0000 / 0100 / 0100 / 0200", "0000 0100 / 0100 0200")
  expect stoppages("05/01/2027 {line} Rain")
    == ["rain Tue 5 Jan 00:00-01:00", "rain Tue 5 Jan 01:00-02:00"]
}

test "a line reads the same with its periods' lengths as without" (
  periods: Several,
  words_lead: Bool,
  lengths: Column,
) {
  expect phrases(listed(periods, words_lead, lengths: lengths))
    == phrases(listed(periods, words_lead))
}
