// What the clerk is in the middle of, and so what a click on a phrase will do.
import ../rules/marks { Anchor, Reading }
import ../rules/terms { Label }
import ./desk

pub type Step = idle | pairing(start: Anchor) | labelling(start: Anchor, end: Anchor?)

pub var step = Step.idle

pub fn cancel() { @step = :idle }

pub fn pick(anchor: Anchor) {
  @step = match @step {
    :idle => :pairing(anchor)
    :pairing(start) | :labelling(start, _) if start == anchor => :idle
    // The two phrases may be picked in either order.
    :pairing(start) | :labelling(start, _) if anchor.at < start.at => :labelling(anchor, start)
    :pairing(start) | :labelling(start, _) => :labelling(start, anchor)
  }
}

pub fn is_picked(anchor: Anchor) -> Bool {
  match @step {
    :pairing(start) => start == anchor
    :labelling(start, end) => start == anchor or end == anchor
    :idle => false
  }
}

pub fn leave_without_end() {
  if @step is :pairing(start) { @step = :labelling(start, none) }
}

pub fn label_as(label: Label) {
  :labelling(start, end) = @step else return
  accept([Reading { label, start, end }])
}

pub fn accept(readings: List<Reading>) {
  desk.change(call => for reading in readings { _ = call.add_mark(reading) })
  @step = :idle
}

pub fn dismiss(suggestion: Reading) { desk.change(call => call.dismissed.push(suggestion.start)) }
