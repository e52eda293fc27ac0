// The calls that are saved in this browser, and the one that's open.
import json { Json }
import storage
import extra/undo
import ../example
import ../reading/events
import ../reading/diary
import ../rules/account { Account }
import ../rules/call { Call }
import ../rules/marks { Mark }

pub data Filed { key id: Int, call: Call }

data Drawer { calls: List<Filed>, next_id: Int } where not calls.is_empty()
Drawer is Json

var history = undo.History<Call>.new(max_steps: 200)

live drawer = storage.slot(
  "port-calls",
  Drawer { calls: [Filed { id: 1, call: example.call() }], next_id: 2 },
  on.outside_change: @history.clear(),
)

pub live open = @drawer.value.calls[0]
pub live call = @open.call

// These are separate steps, so that the diary is only read again when its text changes.
live source = (@call.text, @call.pasted_on)
pub live diary = diary.read(@source.0, @source.1)
live found_events = events.find(@diary.phrases)
pub live account = Account(@call, @diary, @found_events)
