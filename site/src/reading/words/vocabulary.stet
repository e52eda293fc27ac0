// The words by which a phrase's meaning is guessed. A new word goes here, in lower case: a verb for
// a start or an end in one of the two tables, and any other in the list for its meaning.
import ../tokens { Line }

// A stem is the beginning of a word, so "commenc" finds "commenced" and "commencing".
pub type WordSet { stems: List<Text> = [], whole: List<Text> = [] }

fn stems(spaced: Str) -> WordSet { WordSet { stems: spaced.words().map(stem => "{stem}") } }

fn whole(spaced: Str) -> WordSet { WordSet { whole: spaced.words().map(word => "{word}") } }

fn union(sets: [WordSet]) -> WordSet {
  WordSet { stems: sets.flat_map(set => set.stems), whole: sets.flat_map(set => set.whole) }
}

pub fn is_one_of(word: Str, set: WordSet) -> Bool {
  set.whole.any(choice => choice == word) or set.stems.any(stem => word.starts_with(stem))
}

pub fn has_any(words: [Text], set: WordSet) -> Bool { words.any(word => is_one_of(word, set)) }

// Whether a verb ends the stoppage in "Resumed after rain". One that does so `if_of_work` has to be
// said of the cargo work, as in "Loading restarted after rain".
type EndsStoppage = no | if_of_work | yes

// A verb that `opens` starts whatever event its clause names, and one that `restarts` makes a
// restart of cargo work. In a clause that names something else too, only its `past` form does that.
table Beginning | stem: Str   | past: Str     | opens: Bool | restarts: Bool | ends: EndsStoppage {
  commence      | "commenc"   | "commenced"   | true        | true           | :no
  start         | "start"     | "started"     | true        | true           | :no
  begin         | "begin"     | ""            | true        | true           | :no
  began         | "began"     | "began"       | true        | true           | :no
  resume        | "resum"     | "resumed"     | true        | true           | :yes
  recommence    | "recommenc" | "recommenced" | true        | true           | :yes
  restart       | "restart"   | "restarted"   | false       | true           | :if_of_work
  tender        | "tender"    | ""            | true        | false          | :no
}

// A verb that `closes` ends whatever event its clause names, and one that `halts` says that there
// was no cargo work. One that `blames` can give a stoppage as its reason, as in "stopped for rain".
table Ending | stem: Str   | closes: Bool | halts: Bool | blames: Bool {
  stop       | "stop"      | true         | true        | true
  suspend    | "suspend"   | true         | true        | true
  interrupt  | "interrupt" | true         | true        | true
  halt       | "halt"      | true         | true        | true
  cease      | "ceas"      | true         | true        | false
  end        | "end"       | true         | false       | false
  complete   | "complet"   | true         | false       | false
  finish     | "finish"    | true         | false       | false
  clear      | "clear"     | true         | false       | false
  abate      | "abat"      | true         | false       | false
  suspension | "suspen"    | false        | true        | false
  pause      | "paus"      | false        | true        | false
  idle       | "idle"      | false        | true        | false
  delay      | "delay"     | false        | true        | false
  postpone   | "postpon"   | false        | true        | false
  cancel     | "cancel"    | false        | true        | false
  abandon    | "abandon"   | false        | true        | false
}

fn beginnings_that(is_wanted: fn(Beginning) -> Bool) -> WordSet {
  WordSet { stems: Beginning.all.filter(is_wanted).map(verb => "{verb.stem}") }
}

fn endings_that(is_wanted: fn(Ending) -> Bool) -> WordSet {
  WordSet { stems: Ending.all.filter(is_wanted).map(verb => "{verb.stem}") }
}

// These only read the tables' columns.
pub const beginnings = beginnings_that(_ => true)
pub const openers = beginnings_that(verb => verb.opens)
pub const restart_verbs = beginnings_that(verb => verb.restarts)
pub const past_restart_verbs = whole(Beginning.all.map(verb => "{verb.past}").join(" "))
pub const resumptions = beginnings_that(verb => verb.ends == :yes)
pub const work_resumptions = beginnings_that(verb => verb.ends == :if_of_work)
pub const closers = endings_that(verb => verb.closes)
pub const halts = endings_that(verb => verb.halts)
pub const blaming_verbs = endings_that(verb => verb.blames)

// Laytime starts when the notice is tendered, and ends when the hoses are off or the cargo is done.
pub const tendering = stems("tender")
pub const hoses = stems("hose")
pub const disconnecting = stems("disconnect")
pub const completing = stems("complet")

// Cargo work. Only `handling` is taken for it in a clause that names something else too, and a side
// job, such as a cargo survey, restarts none.
pub const handling = stems("discharg loading unloading pumping")
pub const cargo_work = union([handling, stems("cargo work")])
pub const side_jobs = stems("survey inspect sampl calculat meeting")

// Waiting. `at_rest` starts it without a verb from the table.
pub const waiting = stems("anchor await waiting")
pub const at_rest = stems("anchored await")

// Bad weather. `rain` is suggested as Rain, and the rest is only queried.
pub const rain = stems("rain shower squall thunder lightning weather drizzl")
pub const bad_weather = union([rain, stems("storm typhoon gale winds swell fog snow downpour")])

// Breakdowns. One is the ship's unless its phrase has one of `shore_gear`.
pub const faults = stems("breakdown broke fail fault tripped malfunction")
pub const repairs = stems("repair")
pub const mended = stems("repaired restor fixed rectif")
pub const breakdowns = union([faults, repairs, mended])
pub const shore_gear = stems("shore terminal conveyor hopper quay gantry unloader")

// The other stoppages.
pub const strikes = stems("strike")
pub const shifting = stems("shift warp")
pub const holidays = stems("holiday")

// These are no part of the name of the gear that has broken down.
pub const unnamed = union([
  breakdowns,
  closers,
  restart_verbs,
  cargo_work,
  stems("operat"),
  whole("a an the of in into on by for with is was were are has have had been it no nos s"),
  whole("st nd rd th am pm ship ships vessel vessels shore terminal all both now again fully"),
  whole("finally successfully temporary temporarily down up over back service order use normal"),
  whole("tested"),
])

// One of these is only the gear's name if there's no other.
pub const qualifiers = whole("main port starboard forward aft deck hydraulic electrical mechanical")

// Denials of cargo work. A negative denies it from anywhere in its clause, and a leading one only
// from before it. An intention, as in "ready to start", only denies a restart.
pub const negatives = whole("not nil none never unable cannot impossible")
pub const leading_negatives = whole("no non without")
pub const all_negatives = union([negatives, leading_negatives])

pub const intentions =
  whole("to be will shall would should can could must ready before until till pending")

// An end that follows one of these in its clause, as in "to be repaired", hasn't come.
pub const deferrals = whole("not yet be being")

// Fine weather. The links can stand between the weather and what it's called.
const praise = "fine fair good"
pub const fine = whole(praise)
pub const fine_stems = stems(praise)
pub const links = whole(": - – ( is was remained conditions very and dry clear calm sunny")

// Talk about an event. What's forecast to do one of `outcomes` has already come.
pub const foretelling = stems("forecast expect")

pub const hearsay =
  union([foretelling, stems("protest say claim letter remark record continue continuing")])

pub const outcomes = union([closers, mended, stems("last")])

// These part one clause from the next. More words end a forecast, or a denial of work.
pub const separators = whole(", ; . - – ( and as due owing because after")
pub const forecast_separators = union([separators, whole("for with but more than")])
pub const denial_separators = union([separators, whole("until till")])

// A phrase that begins with one of these may only say how long something goes on.
pub const timings = whole("to till until ongoing continuing tba tbc")

// Idioms, and the plain words that they're read as.
const idioms: List<(Text, Text)> = [
  ("n . o . r .", "nor"),
  ("n . o . r", "nor"),
  ("notice of readiness", "nor"),
  ("all fast", "berthed"),
  ("anchor up", "anchor ended"),
  ("anchor aweigh", "anchor ended"),
  ("dropped anchor", "anchored"),
  ("out of order", "failed"),
  ("out of service", "failed"),
  ("had to be", "was"),
  ("no rain", "dry"),
  ("shift change", "handover"),
  ("cargo documents", "papers"),
  ("re - commenced", "recommenced"),
  ("re - started", "restarted"),
]

// A phrase's words and signs in lower case, with its idioms put plainly.
pub fn words_of(phrase: Str) -> List<Text> {
  var spaced = " {Line(phrase).tokens.map(token => token.text).join(" ")} "
  for (idiom, plain) in idioms { spaced = spaced.replace(" {idiom} ", " {plain} ") }
  spaced.words().map(word => "{word}")
}
