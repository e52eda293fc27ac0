// The dialog in which a diary is pasted or corrected.
import locale
import router
import time
import widgets/dialog
import ../reading/diary { Diary }
import ../rules/call { Call }
import ../state/desk
import ../state/marking
import ../state/screen
import ../wording
import ./call_file { OpenCallButton }

const placeholder = """
  4 Jan 2027
  0600 NOR tendered
  0930 Commenced loading
  1415-1530 Rain
  Crane 2 broke down at 16:00 and was repaired at 17:20.
  05/01/2027 0800 Completed loading
  """

pub view NewCall() {
  var today = locale.local_date(Clock.now()) else time.date(Clock.now())

  fn start(call: Call) {
    desk.add(call)
    screen.show_half(:diary)
    screen.show_detail(if call.terms.tariff() is none { :terms } else { :disputes })
  }

  <DiaryForm
    title="A new call"
    accept="Start marking"
    original={Call { vessel: "", port: "Singapore", text: "", pasted_on: @today }}
    on.save={start(value)}
  />
}

pub view EditDiary() {
  fn revise(edited: Call) {
    marking.close()
    desk.change(call => {
      (call.vessel, call.port) = (edited.vessel, edited.port)
      call.revise(edited.text)
    })
  }

  <DiaryForm title="Edit the diary" accept="Save" original={desk.call} on.save={revise(value)}/>
}

// What a field held when the form opened, what it holds now, and what's saved now.
data Field { opened: Text, typed: Text, saved: Text }

fn Field.is_changed(self) -> Bool { @typed != @opened }
fn Field.clashes(self) -> Bool { @is_changed() and @saved != @opened and @saved != @typed }

fn Field.latest(self) -> Text {
  if @is_changed() { @typed } else { @saved }
}

// Another tab may change `original` while this is open.
view DiaryForm(title: Str, accept: Str, original: Call, on.save: Call) {
  var opened = copy original
  var vessel = copy original.vessel
  var port = copy original.port
  var text = copy original.text
  live preview = diary.read(@text, original.pasted_on)

  live vessel_field = Field { opened: @opened.vessel, typed: @vessel, saved: original.vessel }
  live port_field = Field { opened: @opened.port, typed: @port, saved: original.port }
  live text_field = Field { opened: @opened.text, typed: @text, saved: original.text }
  live fields = [@vessel_field, @port_field, @text_field]
  live is_changed = @fields.any(field => field.is_changed())

  task guard_typing {
    run while @is_changed

    await router.ask_before_leaving("Discard what you've typed?")
  }

  action save() {
    skip if running

    if @preview.phrases.is_empty() { return }
    if @fields.any(field => field.clashes())
        and not await dialog.confirm(
          "Another tab has changed this too",
          detail: "Saving will replace its change with yours.",
          accept: "Replace it",
          decline: "Keep editing",
        ) {
      return
    }

    name = @vessel_field.latest()
    await finish(Call {
      ..original,
      vessel: if name.is_blank() { "Unnamed vessel" } else { name.trim() },
      port: @port_field.latest().trim(),
      text: @text_field.latest(),
    })
  }

  fn finish(call: Call) {
    await on.save(call)
    screen.show_overlay(none)
  }

  action leave() {
    skip if running

    if not @is_changed
        or await dialog.confirm(
          "Discard what you've typed?",
          accept: "Discard",
          decline: "Keep editing",
        ) {
      screen.show_overlay(none)
    }
  }

  <dialog.AlertDialog class="diary-form" aria-label={title} on.close={leave()}>
    <form on.submit={save()}>
      <h2>{title}</h2>
      <div class="names">
        <label>"Vessel" <input value={edit @vessel}/></label>
        <label>"Port" <input value={edit @port}/></label>
      </div>
      <label>
        "The diary, or statement of facts"
        <textarea
          autofocus
          spellcheck="false"
          placeholder={placeholder}
          value={edit @text}
        ></textarea>
      </label>
      <p class="findings" role="status">
        {
          if @text.is_blank() {
            "Dates in figures are read day first. Times are the port's own."
          } else {
            findings(@preview)
          }
        }
      </p>
      <footer>
        if original.text.is_empty() and @text.is_empty() {
          <OpenCallButton on.open={await finish(value)}/>
        }
        <button type="button" on.click={leave()}>"Cancel"</button>
        <button class="primary" disabled={@preview.phrases.is_empty()}>{accept}</button>
      </footer>
    </form>
  </dialog.AlertDialog>
}

fn findings(read: Diary) -> Text {
  [first, ..] = read.phrases else {
    if read.undated.is_empty() { return "No times were found. Write them as 1415 or 14:15." }
    return "There are times, but no date. Put one such as 4 Jan 2027 above them."
  }

  last = read.phrases[read.phrases.size - 1]
  var found = "{read.phrases.size.with_noun("timed phrase", "timed phrases")}, from {wording.day_and_year(first.at)} to {wording.day_and_year(last.at)}."
  if read.undated.first() is some(line) { found.add(" There's no date for “{line}”.") }
  if read.phrases.first_where(phrase => phrase.shown_flag() is not none) is some(phrase) {
    found.add(" Check the date of line {phrase.line_number}.")
  }

  found
}
