// The calls that are saved in this browser, and the one that's open.
import json { Json }
import storage
import extra/undo
import ../example
import ../reading/events
import ../reading/diary
import ../rules/account { Account }
import ../rules/call { Call }
import ../rules/marks { Mark }
import ../rules/terms { Terms }

pub data Filed { key id: Int, call: Call }

data Drawer { calls: List<Filed>, next_id: Int } where not calls.is_empty()
Drawer is Json

var history = undo.History<Call>.new(max_steps: 200)

live drawer = storage.slot(
  "port-calls",
  Drawer { calls: [Filed { id: 1, call: example.call() }], next_id: 2 },
  on.outside_change: @history.clear(),
)

// Each tab has its own open call, which is the newest until another is chosen.
live chosen = storage.slot("open-call", 0, area: :session, shows_notice: false)

pub live calls = @drawer.value.calls

pub live open: Filed =
  @calls.first_where(filed => filed.id == @chosen.value) else @calls[@calls.size - 1]

pub live call = @open.call.up_to_date()

// Without this, a call that another tab adds would take over this one.
task hold_open_call {
  restart on @open.id

  @chosen.set(@open.id)
}

// These are separate steps, so that the diary is only read again when its text changes.
live source = (@call.text, @call.pasted_on)
pub live diary = diary.read(@source.0, @source.1)
live found_events = events.find(@diary.phrases)
pub live account = Account(@call, @diary, @found_events)

// An account's proofs take its diary and events on trust, so those mustn't lag behind the call.
tested claim @account.call == @call and @diary == @call.diary()
tested claim @account.suggestions == @call.suggestions(events.find(@diary.phrases))

pub live can_undo = @history.can_undo()
pub live can_redo = @history.can_redo()

// Changes the open call, as one step that can be undone.
pub fn change(make_change: fn(edit Call)) {
  var changed = copy @call
  @history.change(edit changed, call => make_change(edit call))
  save(changed)
}

pub fn change_mark(id: Int, make_change: fn(edit Mark)) {
  change(call => call.change_mark(id, mark => make_change(edit mark)))
}

pub fn change_terms(make_change: fn(edit Terms)) { change(call => make_change(edit call.terms)) }

pub fn undo() {
  var earlier = copy @call
  if @history.undo(edit earlier) { save(earlier) }
}

pub fn redo() {
  var later = copy @call
  if @history.redo(edit later) { save(later) }
}

fn save(call: Call) {
  id = @open.id
  @drawer.change(drawer => {
    if edit drawer.calls.first_where(filed => filed.id == id) is some(filed) { filed.call = call }
  })
}

// Undo never reaches back into another call.
pub fn switch_to(id: Int) {
  @chosen.set(id)
  @history.clear()
}

pub fn add(call: Call) {
  switch_to(@drawer.change(drawer => {
    drawer.calls.push(Filed { id: drawer.next_id, call })
    drawer.next_id += 1
    drawer.next_id - 1
  }))
}

// The example takes the place of the last call, so there's always one to show.
pub fn delete(id: Int) {
  if @calls.all(filed => filed.id == id) { add(example.call()) }
  @drawer.change(drawer => drawer.calls = drawer.calls.filter(filed => filed.id != id))
  @history.clear()
}
