// The made-up call that a first visit opens with. It has a dispute of each kind, and one query.
import time { Date }
import ./reading/events
import ./rules/call { Call }
import ./rules/marks { Anchor, Comment, Mark, Party }
import ./rules/terms { Clause, Label, Terms }

const diary_text: Str = embed "example.txt"

pub fn call() -> Call {
  var example = Call {
    vessel: "MV Kallang Trader",
    port: "Jurong Port, Singapore",
    text: diary_text,
    pasted_on: Date { year: 2026, month: 12, day: 21 },
    terms: contract(),
  }

  phrases = example.diary().phrases
  for event in events.find(phrases) {
    // One suggestion is left for the visitor to take.
    if event.start.words == "Passing shower" { continue }
    id = example.add_mark(event) else panic("the example has one laytime")
    example.change_mark(id, mark => argue(edit mark, phrases.map(events.anchor)))
  }

  example
}

fn contract() -> Terms {
  var agreed = Terms {
    basis: :cargo,
    cargo: 18_000,
    cargo_per_day: 6000,
    notice: 6,
    demurrage: 24_000,
    despatch: 12_000,
  }

  references: List<(Label, Text)> = [
    (:rain, "Cl. 6(b)"), (:shifting, "Cl. 7"), (:ship_breakdown, "Cl. 19"),
    (:shore_breakdown, "Cl. 22"),
  ]
  for (label, reference) in references {
    agreed.clauses[label] = Clause { rate: label.usual_rate, reference }
  }

  agreed
}

fn argue(edit mark: Mark, anchors: [Anchor]) {
  if mark.label() == :work { return }
  match mark.stated_by(:owners).start.words {
    "Heavy rain commenced, discharging stopped" => {
      mark.dispute(contract())
      mark.relabel(:owners, :rain)
      all_clear = anchors.first_where(anchor => anchor.words.starts_with("Terminal gives"))
        else panic("it's in the diary")
      mark.move(:charterers, :end, all_clear)
      say(
        edit mark,
        :owners,
        "The deck log has the rain ending at 17:00. The rest was the terminal's own delay.",
      )
      say(edit mark, :charterers, "Clinker can't be worked until the apron has drained.")
    }
    "Ship's crane No. 2 broke down" => {
      mark.set_rate(:owners, 50)
      say(edit mark, none, "One crane of two was out, so half the time counts.")
    }
    "Shore conveyor tripped" => {
      mark.dispute(contract())
      say(edit mark, :owners, "The conveyor belongs to the receivers, and isn't covered by Cl. 22.")
    }
    "Shore hopper failed, discharging stopped" => {
      mark.dispute(contract())
      mark.relabel(:owners, :shore_breakdown)
      mark.relabel(:charterers, :ship_breakdown)
      say(edit mark, :charterers, "The ship's grab did the damage, so no time counts.")
      say(edit mark, :owners, "No damage report was served on the Master. Half time, under Cl. 22.")
    }
    "Drizzle over the berth" => {
      mark.dispute(contract())
      say(edit mark, :owners, "Both cranes kept working, so the weather stopped nothing.")
      say(edit mark, :charterers, "The port's weather record shows rain for all four hours.")
    }
    "Thunderstorm began, discharging stopped" => {
      mark.dispute(contract())
      say(edit mark, :charterers, "The port closed the berth for lightning.")
    }
    else => {}
  }
}

fn say(edit mark: Mark, by: Party?, text: Str) { mark.comments.push(Comment { by, text }) }
