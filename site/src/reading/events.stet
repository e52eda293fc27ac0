// Proposes pairs of phrases. They're only suggestions, and count for nothing until they're marked.
import ../rules/marks { Anchor, Reading }
import ../rules/terms { Label }
import ./diary
import ./phrase { Phrase }
import ./words/cues { Cue }
import ./words/denials
import ./words/gear
import ./words/topics

// A stoppage that's mentioned this soon after it began is taken to be the same one.
const echo_minutes = 120

pub fn anchor(phrase: Phrase) -> Anchor { Anchor { at: phrase.at, words: phrase.words } }

// `stopped_work` is set if the opening phrase also stopped the cargo work. Such an event is over
// when the work resumes, even if the diary doesn't say so. A stoppage `is_overtaken` once the same
// thing has happened again, since any end that follows is the later one's.
data Event { reading: Reading, stopped_work: Bool, gear: List<Text>, is_overtaken: Bool = false }

fn Event.awaits_end(self) -> Bool { @reading.end is none and not @is_overtaken }

// The events that a diary seems to record, in order of their starts. Some may have no end.
pub fn find(phrases: [Phrase]) -> List<Reading> {
  var events = List<Event>()
  for index, phrase in phrases {
    match phrase.edge {
      :alone | :onward => follow(edit events, phrase, cues_of(phrases, index))
      :from => if topics.of_period(phrase.words) is some(label) and label != :laytime {
        begin(edit events, period_from(phrases, phrase, label))
      }
      :until | :column_from => {}
    }
  }

  var readings = events.map(event => event.reading)
  if laytime(phrases) is some(reading) { readings.insert(0, reading) }
  readings.sorted_by(reading => reading.start.at)
}

// The periods that name no kind of event that's known, such as "1000-1100 Fog".
pub fn other_periods(phrases: [Phrase]) -> List<Reading> {
  phrases
    .filter(phrase => phrase.edge == :from and topics.of_period(phrase.words) is none)
    .map(phrase => period_from(phrases, phrase, :other))
}

fn period_from(phrases: [Phrase], start: Phrase, label: Label) -> Reading {
  end: read Phrase? = phrases.first_where(
    other => other.edge.is_end
      and other.line_number == start.line_number
      and other.period_number == start.period_number
  )

  Reading { label, start: anchor(start), end: end.map(last => anchor(last)) }
}

fn cues_of(phrases: [Phrase], index: Int) -> List<Cue> {
  phrase = phrases[index]

  // In "Rain 1000-1130, 1400", the last time is probably more rain.
  if phrase.period_number > 0
      and cues.is_only_timing(phrase.words)
      and listed_topic(phrases, phrase) is some(label) {
    return [Cue { label, act: :mentions }]
  }

  if cues.is_bare_ending(phrase.words)
      and phrases[..index].last_where(other => other.line_number == phrase.line_number)
        is some(earlier)
      and cues.ending_of(earlier.words) is some(cue) {
    return [cue]
  }

  mention = Cue { label: :work, act: :mentions }
  var found = if phrase.edge == :onward {
    cues.find_onward(phrase.words)
      .filter(cue => cue != mention or not denials.denies_work(phrase.words))
  } else {
    cues.find(phrase.words)
  }

  if phrase.is_restart() {
    found.insert(found.find(mention) else found.size, Cue { label: :work, act: :opens })
  }

  found.filter(cue => cue.label != :laytime)
}

// What the nearest period before a time on its line is about.
fn listed_topic(phrases: [Phrase], phrase: Phrase) -> Label? {
  number = if phrase.edge == :onward { phrase.period_number - 1 } else { phrase.period_number }
  period = try phrases.first_where(other => {
    other.line_number == phrase.line_number
      and other.period_number == number
      and other.edge.begins_period
  })

  label = try topics.of_period(period.words)
  if label == :laytime { none } else { label }
}

fn follow(edit events: List<Event>, phrase: Phrase, found: [Cue]) {
  stopped_work = found.has(Cue { label: :work, act: :closes })
  for cue in found {
    if cue == Cue { label: :work, act: :closes } {
      close_work(edit events, phrase)
    } else if cue.act == :closes {
      named = if cue.label.is_breakdown() { gear.mended_in(phrase.words) } else { [] }
      if open_event(events, cue.label, phrase, named) is some(index) {
        events[index].reading.end = anchor(phrase)
      }
    } else if not is_echo(events, cue, phrase) {
      if cue.label == :work {
        close_all(edit events, phrase, event => event.gives_way_at(phrase))
      }

      begin(
        edit events,
        Reading { label: cue.label, start: anchor(phrase) },
        stopped_work: stopped_work,
      )
    }
  }
}

fn begin(edit events: List<Event>, reading: Reading, stopped_work: Bool = false) {
  next = Event { reading, stopped_work, gear: gear_of(reading, events) }
  for edit event in events {
    if event.awaits_end() and next.overtakes(event) { event.is_overtaken = true }
  }

  events.push(next)
}

// In "Crane breakdown 0900-0930, 1000", the last time is more of the same.
fn gear_of(reading: Reading, earlier: [Event]) -> List<Text> {
  if not reading.label.is_breakdown() { return [] }
  if not cues.is_only_timing(reading.start.words) { return gear.broken_in(reading.start.words) }
  earlier.last_where(event => event.reading.label == reading.label)?.gear else []
}

fn Event.overtakes(self, earlier: Event) -> Bool {
  (label, start, earlier_start) = (@reading.label, @reading.start, earlier.reading.start)
  if label != earlier.reading.label or start.at == earlier_start.at { return false }
  if not label.is_breakdown() { return label.is_stoppage() }
  gear.is_same(@gear, earlier.gear)
    and gear.number_in(start.words) == gear.number_in(earlier_start.words)
}

fn is_echo(events: [Event], cue: Cue, phrase: Phrase) -> Bool {
  named = if cue.label.is_breakdown() { gear.broken_in(phrase.words) } else { [] }
  began = events[open_event(events, cue.label, phrase, named) else return false].reading.start
  if began == anchor(phrase) { return true }
  cue.act == :mentions and (not cue.label.is_stoppage() or phrase.at - began.at <= echo_minutes)
}

// Work that starts ends whatever had stopped it, and any work from an earlier time.
fn Event.gives_way_at(self, work: Phrase) -> Bool {
  if @reading.label == :work { @reading.start.at < work.at } else { @stopped_work }
}

// Restarts at the same time each have their own event, and those all end together. In "Commenced
// loading hold 2, completed loading hold 1", what ends is the work that the restart has just ended.
fn close_work(edit events: List<Event>, phrase: Phrase) {
  end = anchor(phrase)
  if events.any(event => event.reading.label == :work and event.reading.end == end) { return }
  close_all(edit events, phrase, event => event.reading.label == :work)
}

fn close_all(edit events: List<Event>, phrase: Phrase, is_over: fn(Event) -> Bool) {
  for edit event in events {
    if event.awaits_end() and is_over(event) { event.reading.end = anchor(phrase) }
  }
}

// The latest event of this kind that's still going on. Crane 3's repair doesn't end crane 2's
// fault, and a phrase that has `named` some gear is about no other.
fn open_event(events: [Event], label: Label, phrase: Phrase, named: [Text]) -> Int? {
  number = gear.number_in(phrase.words)
  events.find_last_where(event => {
    if not event.awaits_end() or event.reading.label != label { return false }
    if not named.is_empty() and not gear.is_same(named, event.gear) { return false }
    other = gear.number_in(event.reading.start.words)
    not label.is_breakdown() or number is none or other is none or number == other
  })
}

// Laytime runs from the first notice of readiness until the hoses are off, or the cargo is done.
fn laytime(phrases: [Phrase]) -> Reading? {
  start = try phrases.first_where(phrase => says(phrase, :laytime, :opens))
  last: read Phrase? = phrases.last_where(phrase => {
    says(phrase, :laytime, :closes)
      or phrase.is_restart()
      or cues.find(phrase.words).any(cue => cue.label == :work)
  })

  is_finished =
    last is some(phrase) and (says(phrase, :laytime, :closes) or cues.is_completion(phrase.words))
  Reading {
    label: :laytime,
    start: anchor(start),
    end: if is_finished { last.map(end => anchor(end)) } else { none },
  }
}

fn says(phrase: Phrase, label: Label, act: cues.Act) -> Bool {
  cues.find(phrase.words).has(Cue { label, act })
}
