// A call as a file, to keep or to send to the other party.
import json
import uploads
import widgets/toasts
import ../rules/call { Call }

pub fn download(call: Call) {
  Files.download(Files.from_bytes("{call.vessel}.call.json", "application/json", json.encode(call)))
}

pub view OpenCallButton(on.open: Call) {
  action read(file: File) {
    skip if running

    text = await Files.read_text(file)
    if json.try_decode<Call>(text else "") is some(call) {
      await on.open(call)
    } else {
      toasts.show("{Files.name(file)} isn't a call that was saved from this page.", kind: :error)
    }
  }

  <uploads.FileButton
    class="ghost"
    accept=".json"
    multiple={false}
    on.files={if value.first() is some(file) { read(file) }}
  >
    "Open a saved call"
  </uploads.FileButton>
}
