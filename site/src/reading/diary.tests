import ../testing/calls { today }
import ../wording
import ./events

fn outline(text: Str) -> List<Text> {
  read(text, today).phrases.map(phrase => {
    edge = if phrase.edge == :alone { "" } else { " {phrase.edge.name}" }
    flag = if phrase.shown_flag() is some(kind) { " ({kind.name})" } else { "" }
    "{wording.date_of(phrase.at).day} {wording.time_of_day(phrase.at)}{edge} {phrase.words}{flag}"
  })
}

test "a heading dates the lines under it" {
  text = "Monday 4 January 2027\n0630 Arrived\n----\n07:10 - NOR tendered.\n\n5 Jan (Tue)\r\n0100 All fast"
  expect outline(text) == ["4 06:30 Arrived", "4 07:10 NOR tendered", "5 01:00 All fast"]
  expect read(text, today).phrases.all(phrase => phrase.notes.is_empty())
}

test "a range gives two phrases, each in its place" {
  expect outline("4 Jan\n2200-0130 Rain\n2300 Crane failed")
    == ["4 22:00 from Rain", "4 23:00 Crane failed", "5 01:30 until Rain"]
  expect outline("04/01/2027\t1400\t1530\tRain") == ["4 14:00 from Rain", "4 15:30 until Rain"]
  expect outline("4 Jan\nRain between 1400 and 1530.")
    == ["4 14:00 from Rain", "4 15:30 until Rain"]
}

test "prose is cut into a phrase for each time" {
  expect outline(
    "On 4 Jan\nRain started at 14:15 and stopped at 15:30. Crane No. 2 failed at 1600."
  ) == ["4 14:15 Rain started", "4 15:30 stopped", "4 16:00 Crane No. 2 failed"]
  expect outline("4 Jan\n1400 Rain started; 1530 rain stopped")
    == ["4 14:00 Rain started", "4 15:30 rain stopped"]
}

test "a time that's mentioned in a remark can be marked too" {
  expect outline("4 Jan\n1600 Master says rain ended at 1530")
    == ["4 15:30 Master says rain ended at 1530", "4 16:00 Master says rain ended at 1530"]
}

test "a day that has to be guessed is flagged" {
  expect outline("4 Jan\n2330 Rain\n0015 Dry\n0200 Rain\n5 Jan\n0300 Dry")
    == ["4 23:30 Rain", "5 00:15 Dry (day_assumed)", "5 02:00 Rain (day_assumed)", "5 03:00 Dry"]
  expect outline("4 Jan\n1500 Dry\n1400 Rain") == ["4 14:00 Rain (out_of_order)", "4 15:00 Dry"]
  expect outline("5 Jan\n2300 Dry\n4 Jan\n0100 Rain")
    == ["4 01:00 Rain (out_of_order)", "5 23:00 Dry"]
  expect outline("4 Jan\n2400 Rain\n5 Jan\n0000 Dry") == ["5 00:00 Rain", "5 00:00 Dry"]
}

test "a line that begins with a date is on that day, though it comes after a later time" {
  expect outline("4 Jan Rain 21:00\n4 Jan Dry 08:00")
    == ["4 08:00 4 Jan Dry (out_of_order)", "4 21:00 4 Jan Rain"]
}

test "untimed lines are kept" {
  diary = read("MV Kallang\n4 Jan\n0630\nArrived\nMaster's remark: swell", today)
  expect diary.preamble == ["MV Kallang"]
  expect diary.phrases.map(phrase => phrase.words) == ["Arrived"]
  expect diary.phrases[0].notes == ["Master's remark: swell"]
}

test "a time with no day, or on a day that doesn't exist, is set aside" {
  diary = read("0500 Early\n4 Jan\n0630 Arrived\n01/15/2027 0800 Rain\n0900 Dry", today)
  expect diary.undated == ["0500 Early", "01/15/2027 0800 Rain", "0900 Dry"]
  expect diary.phrases.size == 1
}

table Scrap | text: Str {
  day       | "4 Jan"
  figures   | "31/12/2099"
  early     | "0015"
  late      | "23:30"
  midnight  | "2400"
  dash      | "-"
  stop      | "."
  joiner    | "and"
  before    | "at"
  since     | "from"
  onwards   | "onwards"
  comma     | ","
  slash     | "/"
  rain      | "rain"
  stopped   | "stopped"
  evening   | "2030"
  hour      | "2:15"
  afternoon | "p.m."
  hyphen    | "\u{2011}"
  word      | "Räin"
  space     | " "
  new_line  | "\n"
}

test "any jumble is read, with its phrases in order" (scraps: List<Scrap>, noise: Text) {
  jumble = scraps.map(scrap => "{scrap.text}")
  text = each(jumble.join(""), "4 Jan\n" + jumble.join(" "), noise)
  phrases = read(text, today).phrases
  expect phrases.is_sorted_by(phrase => phrase.at)
  expect events.find(phrases).is_sorted_by(event => event.start.at)
}

test "a date between a period and its length goes to only one time" {
  expect outline("4 Jan\n23:30 23:30 31/12/2099 2400 23:30 -").size == 3
}

test "whatever a line holds, a flag on its day is shown once, at its first time" (
  scraps: List<Scrap>,
) {
  rest = scraps.filter(scrap => scrap != :new_line).map(scrap => "{scrap.text}").join(" ")
  before = each("4 Jan\n1500 Dry", "4 Jan\n2330 Dry")
  flagged = read("{before}\n0600 Rain {rest}", today).phrases
    .filter(phrase => phrase.shown_flag() is not none)
  expect flagged.map(phrase => wording.time_of_day(phrase.at)) == ["06:00"]
}
