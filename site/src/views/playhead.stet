// Runs the clock through the call, and says how each party counts the minute that it has reached.
import icons { Icon }
import ../layout/chart { Scale }
import ../rules/account { Figures }
import ../rules/clock { Minute, Run }
import ../rules/marks { Party }
import ../time_sheet
import ../wording

const playing_time_ms = 20_000.0

// `position` is a fraction of the chart's width, or none before the clock has been run.
pub view Playhead(figures: Figures, scale: Scale, edit position: F64?, shown: Minute?) {
  var is_playing = false

  task play {
    run while @is_playing

    var last_frame = await Window.next_frame()
    loop {
      now = await Window.next_frame()
      reached = (@position else 0.0) + min(now - last_frame, 250.0) / playing_time_ms
      last_frame = now
      if reached >= 1.0 { break }
      @position = reached
    }

    (@position, @is_playing) = (none, false)
  }

  fn toggle() {
    if @position == 1.0 { @position = none }
    @is_playing = not @is_playing
  }

  // The slider's first notch puts the cursor away.
  fn go_to(minutes: Int) {
    @is_playing = false
    @position = if minutes == 0 { none } else { F64(minutes) / F64(scale.to - scale.from) }
  }

  <div class="playhead">
    <button class="small" on.click={toggle()}>
      if @is_playing {
        <Icon name={icons.pause}/>"Pause"
      } else {
        <Icon name={icons.play}/>"Run the clock"
      }
    </button>
    <input
      type="range"
      aria-label="Moment of the call"
      aria-valuetext={wording.moment(shown else scale.from)}
      min="0"
      max={scale.to - scale.from}
      value={scale.minute_at(@position else 0.0) - scale.from}
      on.input={go_to(value)}
    />
    <time>
      if shown is some(at) { {wording.moment(at)} } else { "Whole call" }
    </time>
    <div class="readouts">
      for party in Party.all {
        <p class="readout" data-party={party}>
          <strong>"{party.title}: "</strong>
          if shown is some(at) {
            {minute_text(figures, party, at)}
          } else {
            {outcome_text(figures.of(party).run)}
          }
        </p>
      }
    </div>
  </div>
}

fn outcome_text(run: Run) -> Text {
  at = run.ran_out_at() else return "the allowance doesn't run out."
  "the allowance runs out on {wording.moment(at)}."
}

fn minute_text(figures: Figures, party: Party, at: Minute) -> Text {
  run = figures.of(party).run
  left = run.laytime.allowance - run.used_at(at)
  balance = "{wording.duration(left.abs())} {if left < 0 { "over" } else { "left" }}"
  lines = time_sheet.lines(figures.case, party, run)
  line = lines.first_where(line => line.from <= at < line.to)
    else return "{balance}. The clock isn't running."
  "{balance}. {line.remark} ({line.rate}%)."
}
