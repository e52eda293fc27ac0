// The panel under the diary, which asks for whatever the clerk has to do next.
import icons { Icon }
import ../explain
import ../reading/words/topics
import ../rules/marks { Anchor, Mark, Party, Reading, Side }
import ../rules/terms { Label }
import ../state/desk
import ../state/marking
import ../wording
import ./mark_editor { MarkEditor }
import ./typed_time { TypedTime }

pub view Dock() {
  match marking.step {
    :idle => {}
    :pairing(start) => <Panel title="Now pick the phrase that ends it">
      <p>"Starts {wording.moment(start.at)}: " <q>{start.words}</q></p>
      <div class="row">
        <button on.click={marking.leave_without_end()}>"The diary gives no end"</button>
      </div>
    </Panel>
    :labelling(start, end) => <Panel title="What was it?">
      <Labels key={(start, end)} start={start} end={end}/>
    </Panel>
    :inspecting(_) => if marking.mark is some(mark) {
      <Panel title={explain.title(mark)}><MarkEditor key={mark.id} mark={mark}/></Panel>
    }
    :moving(_, party, side) => if marking.mark is some(mark) {
      <Move key={(mark.id, party, side)} mark={mark} party={party} side={side}/>
    }
  }
}

view Move(mark: Mark, party: Party, side: Side) {
  live reading = mark.stated_by(party)
  live whose = if mark.position is :agreed(_) { "" } else { ", in the {party.name}' reading" }

  <Panel title="Pick the phrase that {side.name}s it{@whose}">
    <p>"{explain.title(mark)}. If no phrase in the diary says, enter the time here."</p>
    <TypedTime
      near={if side == :end { @reading.end?.at else @reading.start.at } else { @reading.start.at }}
      on.answer={marking.pick(value)}
    />
  </Panel>
}

view Panel(title: Str, children: view()) {
  <section class="dock" aria-label="Marking">
    <header>
      <h3 aria-live="polite">{title}</h3>
      <button
        class="ghost icon small"
        aria-label="Close"
        data-tip="Close"
        data-tip-keys="Esc"
        on.click={marking.cancel()}
      >
        <Icon name={icons.x}/>
      </button>
    </header>
    children()
  </section>
}

view Labels(start: Anchor, end: Anchor?) {
  live offered = Label.all.filter(label => label != :laytime or not desk.call.has_laytime())
  live likeliest =
    @offered.first_where(label => label == topics.mentioned_in(start.words)) else @offered[0]

  <p>{explain.period(Reading { label: :other, start, end })}</p>
  <div class="labels">
    for label in @offered {
      <button
        class="plain label"
        data-label={label}
        aria-label="Label as {label.title}"
        autofocus={label == @likeliest}
        on.click={marking.label_as(label)}
      >
        <strong>{label.title}</strong>
        <small>
          if label == :laytime {
            "Runs the clock"
          } else {
            "{desk.call.terms.clause(label).rate}% counts"
          }
        </small>
      </button>
    }
  </div>
}
