// What the clerk is in the middle of, and so what a click on a phrase will do.
import ../rules/marks { Anchor, Mark, Party, Reading, Side }
import ../rules/terms { Label }
import ./desk
import ./screen

pub type Step =
  | idle
  | pairing(start: Anchor)
  | labelling(start: Anchor, end: Anchor?)
  | inspecting(id: Int)
  | moving(id: Int, party: Party, side: Side)

var begun = Step.idle

pub live mark: Mark? = match @begun {
  :inspecting(id) | :moving(id, _, _) => desk.call.marks.first_where(mark => mark.id == id)
  else => none
}

// Work on a mark is over if the mark has gone, as it may after Undo or in another tab.
pub live step: Step = if @begun is :inspecting(_) | :moving(_, _, _) and @mark is none {
  :idle
} else {
  @begun
}

// Nothing that's half done follows the clerk to another call, even if another tab caused the move.
task forget_on_leaving {
  restart on desk.open.id

  close()
}

pub fn close() { @begun = :idle }

// Goes back from moving an end to the mark itself, and from anything else to nothing.
pub fn cancel() {
  @begun = if @step is :moving(id, _, _) { :inspecting(id) } else { :idle }
}

pub fn pick(anchor: Anchor) {
  match @step {
    :idle | :inspecting(_) => @begun = :pairing(anchor)
    :pairing(start) | :labelling(start, _) => @begun = paired(start, anchor)
    :moving(id, party, side) => {
      desk.change_mark(id, mark => mark.move(party, side, anchor))
      @begun = :inspecting(id)
    }
  }
}

// The two phrases may be picked in either order, and picking the first again lets go of it.
fn paired(first: Anchor, second: Anchor) -> Step {
  if first == second { return :idle }
  if second.at < first.at { :labelling(second, first) } else { :labelling(first, second) }
}

// The phrases to highlight.
pub live picked: List<Anchor> = match @step {
  :pairing(start) => [start]
  :labelling(start, end) => both(start, end)
  else => if @mark is some(open) {
    Party.all.flat_map(party => both(open.reading(party).start, open.reading(party).end))
  } else {
    []
  }
}

fn both(start: Anchor, end: Anchor?) -> List<Anchor> {
  if end is some(last) { [start, last] } else { [start] }
}

pub fn leave_without_end() {
  if @step is :pairing(start) { @begun = :labelling(start, none) }
}

pub fn label_as(label: Label) {
  :labelling(start, end) = @step else return
  accept([Reading { label, start, end }])
}

pub fn accept(readings: List<Reading>) {
  desk.change(call => for reading in readings { _ = call.add_mark(reading) })
  close()
}

// Marks a suggestion that has no end, and asks for one.
pub fn accept_and_end(reading: Reading) {
  var added: Int? = none
  desk.change(call => added = call.add_mark(reading))
  begin_move(added else return, :owners, :end)
}

pub fn inspect(id: Int) {
  @begun = :inspecting(id)
  screen.reveal_mark(id)
}

pub fn begin_move(id: Int, party: Party, side: Side) {
  @begun = :moving(id, party, side)
  screen.reveal_mark(id)
}

pub fn remove(id: Int) {
  desk.change(call => call.remove_mark(id))
  close()
}

pub fn dismiss(suggestion: Reading) { desk.change(call => call.dismiss(suggestion)) }
