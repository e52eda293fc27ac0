import extra/panes { Pane, Panes }
import widgets/dialog
import widgets/shortcuts
import widgets/tabs
import widgets/toasts
import widgets/tooltips
import ./state/desk
import ./state/marking
import ./state/screen { Half }
import ./views/diary_form { EditDiary, NewCall }
import ./views/diary_pane { DiaryPane }
import ./views/masthead { Masthead }
import ./views/results_pane { ResultsPane }
import ./views/statement_dialog { StatementDialog }

const layout = [Pane { label: "Diary", size: 510, least: 400 }, Pane { label: "Bill", least: 420 }]

type Action = undo | redo | cancel

live commands: List<shortcuts.Command<Action>> = [
  shortcuts.Command { id: Action.undo, label: "Undo", keys: "mod+z" },
  shortcuts.Command { id: Action.redo, label: "Redo", keys: "mod+shift+z" },
  shortcuts.Command { id: Action.cancel, label: "Stop marking", keys: "escape" },
]

// A call is never deleted without asking.
claim before desk.delete(_) { dialog.confirm returned true }

fn run(chosen: Action) {
  match chosen {
    :undo => desk.undo()
    :redo => desk.redo()
    :cancel => marking.cancel()
  }
}

view Page() {
  var listener = shortcuts.Listener()

  <div
    class="app"
    on.keydown={if @listener.press(event, @commands) is some(chosen) { run(chosen) }}
  >
    <Masthead/>
    <main>
      if screen.is_wide { <SideBySide/> } else { <OneAtATime/> }
    </main>
    match screen.overlay {
      some(:new_call) => <NewCall/>
      some(:edit_diary) => <EditDiary key={desk.open.id}/>
      some(:statement) => if desk.account.figures is some(figures) {
        <StatementDialog figures={figures}/>
      }
      none => {}
    }
    <dialog.ConfirmDialog/>
    <toasts.ToastList/>
    <tooltips.Tooltips/>
  </div>
}

view SideBySide() {
  <Panes panes={layout}>
    view pane(index) {
      if index == 0 { <DiaryPane/> } else { <ResultsPane/> }
    }
  </Panes>
}

view OneAtATime() {
  <tabs.Tabs
    id="halves"
    class="halves"
    aria-label="Part of the page"
    items={Half.all}
    selected={screen.half}
    on.select={screen.show_half(value)}
  >
    view label(half) { {half.title} }
  </tabs.Tabs>
  <tabs.Panel id="halves" class="half">
    if screen.half == :diary { <DiaryPane/> } else { <ResultsPane/> }
  </tabs.Panel>
}
