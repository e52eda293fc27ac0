// The calls that are kept in this browser.
import icons { Icon }
import widgets/dialog
import widgets/menus
import ../example
import ../state/desk
import ./call_file

fn switch_to(id: Int) {
  if id != desk.open.id { desk.switch_to(id) }
}

action ask_to_delete() {
  skip if running

  id = desk.open.id
  if await dialog.confirm(
    "Delete {desk.call.vessel}?",
    detail: "Its diary, marks and comments will be gone for good.",
    accept: "Delete",
    is_destructive: true,
  ) {
    desk.delete(id)
  }
}

pub view CallsMenu() {
  <menus.Menu class="ghost" aria-label="Calls">
    view label() {
      <Icon name={icons.ship}/><span class="wide-only">"Calls"</span>
    }
    for filed in desk.calls {
      <menus.RadioItem checked={filed.id == desk.open.id} on.click={switch_to(filed.id)}>
        {filed.call.vessel} <small>" {filed.call.pasted_on}"</small>
      </menus.RadioItem>
    }
    <hr/>
    <menus.MenuItem on.click={call_file.download(desk.call)}>
      "Save this call as a file"
    </menus.MenuItem>
    <menus.MenuItem on.click={desk.add(example.call())}>"Add the example"</menus.MenuItem>
    <menus.MenuItem class="danger" on.click={ask_to_delete()}>"Delete this call"</menus.MenuItem>
  </menus.Menu>
}
