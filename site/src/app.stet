import icons { Icon }
import extra/panes { Pane, Panes }
import widgets/tabs
import ./state/desk
import ./state/screen { Half }
import ./views/diary_pane { DiaryPane }
import ./views/results_pane { ResultsPane }

const layout = [Pane { label: "Diary", size: 560, least: 400 }, Pane { label: "Bill", least: 420 }]

view Page() {
  <div class="app">
    <header class="masthead">
      <span class="wordmark"><Icon name={icons.anchor}/>"Port Time"</span>
      <h1>{desk.call.vessel}</h1>
    </header>
    <main>
      if screen.is_wide { <SideBySide/> } else { <OneAtATime/> }
    </main>
  </div>
}

view SideBySide() {
  <Panes panes={layout}>
    view pane(index) {
      if index == 0 { <DiaryPane/> } else { <ResultsPane/> }
    }
  </Panes>
}

view OneAtATime() {
  <tabs.Tabs
    id="halves"
    class="halves"
    aria-label="Part of the page"
    items={Half.all}
    selected={screen.half}
    on.select={screen.show_half(value)}
  >
    view label(half) { {half.title} }
  </tabs.Tabs>
  <tabs.Panel id="halves" class="half">
    if screen.half == :diary { <DiaryPane/> } else { <ResultsPane/> }
  </tabs.Panel>
}
