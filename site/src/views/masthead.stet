// The bar along the top.
import icons { Icon }
import ../state/desk
import ../state/screen
import ./calls_menu { CallsMenu }

pub view Masthead() {
  <header class="masthead">
    <span class="wordmark">
      <Icon name={icons.anchor}/><span class="wide-only">"Port Time"</span>
    </span>
    <h1>{desk.call.vessel}</h1>
    <span class="port wide-only">{desk.call.port}</span>
    <div class="tools dark">
      <button
        class="ghost icon"
        aria-label="Undo"
        data-tip="Undo"
        disabled={not desk.can_undo}
        on.click={desk.undo()}
      >
        <Icon name={icons.undo_2}/>
      </button>
      <button
        class="ghost icon"
        aria-label="Redo"
        data-tip="Redo"
        disabled={not desk.can_redo}
        on.click={desk.redo()}
      >
        <Icon name={icons.redo_2}/>
      </button>
      <CallsMenu/>
      <button aria-label="Paste a diary" on.click={screen.show_overlay(:new_call)}>
        <Icon name={icons.clipboard_paste}/><span class="wide-only">"Paste a diary"</span>
      </button>
      <button
        class="export"
        aria-label="Statement"
        disabled={desk.account.figures is none}
        on.click={screen.show_overlay(:statement)}
      >
        <Icon name={icons.file_text}/><span class="wide-only">"Statement"</span>
      </button>
    </div>
  </header>
}
