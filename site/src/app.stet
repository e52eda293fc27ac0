import icons { Icon }
import ./state/desk
import ./views/diary_pane { DiaryPane }

view Page() {
  <div class="app">
    <header class="masthead">
      <span class="wordmark"><Icon name={icons.anchor}/>"Port Time"</span>
      <h1>{desk.call.vessel}</h1>
    </header>
    <main><DiaryPane/></main>
  </div>
}
