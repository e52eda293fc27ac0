// A time that the diary doesn't give, such as one that the agent confirms by e-mail.
import time { Date, TimeOfDay }
import ../reading/line_times
import ../rules/clock { Minute }
import ../rules/marks { Anchor }
import ../wording

pub view TypedTime(near: Minute, on.answer: Anchor) {
  var day: Date? = wording.date_of(near)
  var hour: TimeOfDay? = none
  var source = ""
  var is_out_of_range = false

  fn submit() {
    (some(date), some(clock)) = (@day, @hour) else return
    at = line_times.minute_of(date, clock.hour * 60 + clock.minute)
    @is_out_of_range = at is none or date.year > 2099
    if @is_out_of_range { return }
    words = if @source.is_blank() { "Entered by the clerk" } else { @source.trim() }
    on.answer(Anchor { at: at else return, words, is_typed: true })
  }

  <form class="typed-time" on.submit={submit()}>
    <label>"Date" <input type="date" required value={edit @day}/></label>
    <label>"Time" <input type="time" required value={edit @hour}/></label>
    <label class="source">
      "Who says so" <input placeholder="Agent's e-mail" value={edit @source}/>
    </label>
    <button>"Use this time"</button>
    if @is_out_of_range {
      <p class="danger" role="alert">"Enter a date from 1970 to 2099."</p>
    }
  </form>
}
