// The diary, with its marks drawn down the margin.
import icons { Icon }
import ../explain
import ../layout/margin { Entry, Rail }
import ../reading/events
import ../rules/marks { Mark, Reading }
import ../state/desk
import ../state/marking
import ../state/screen
import ../wording
import ./dock { Dock }

live entries = margin.entries(desk.diary.phrases)
live rails = margin.rails(@entries, desk.call.marks)
live lanes = (@rails.map(rail => rail.lane).max() else 0) + 1

pub view DiaryPane() {
  <section class="diary-pane" aria-label="Diary">
    <header class="pane-header">
      <hgroup>
        <h2>"Port diary"</h2>
        <p>"Click the phrase that starts an event, then the one that ends it."</p>
      </hgroup>
      if desk.account.suggestions.size > 1 {
        <button
          class="small primary"
          data-tip="Take every suggestion"
          on.click={marking.accept(desk.account.suggestions)}
        >
          <Icon name={icons.sparkles}/>"Mark all {desk.account.suggestions.size}"
        </button>
      }
      <button class="small" on.click={screen.show_overlay(:edit_diary)}>
        <Icon name={icons.pencil}/>"Edit diary"
      </button>
    </header>
    <div class="sheet">
      for index, line in desk.diary.preamble key index { <p class="preamble">{line}</p> }
      for index, line in desk.diary.undated key index {
        <p class="undated"><span class="badge warning">"No date"</span>{line}</p>
      }
      <div class="log" style.--lanes={@lanes}>
        for entry in @entries {
          if entry.begins_day {
            <h3 class="day" style.grid-row={entry.row - 1}>
              {wording.day_and_year(entry.phrase.at)}
            </h3>
          }
          <EntryRow entry={entry}/>
        }
        for rail in @rails key rail.mark.id { <RailLine rail={rail}/> }
      </div>
    </div>
    <Dock/>
  </section>
}

view EntryRow(entry: Entry) {
  live starting = @rails.filter(rail => rail.first_row == entry.row)
  live anchor = events.anchor(entry.phrase)
  live suggested = desk.account.suggestions.filter(event => event.start == @anchor)

  <div class="entry" style.grid-row={entry.row}>
    <button
      class="plain phrase"
      aria-pressed={marking.picked.has(@anchor)}
      on.click={marking.pick(@anchor)}
    >
      <time>{wording.time_of_day(entry.phrase.at)}</time>
      " "
      <span>
        {entry.phrase.words}
        match entry.phrase.edge {
          :from | :onward => <small>" (from)"</small>
          :until | :column_from => <small>" (until)"</small>
          :alone => {}
        }
      </span>
    </button>
    <div class="chips">
      for rail in @starting key rail.mark.id { <MarkChip mark={rail.mark} is_open={rail.is_open}/> }
      for index, event in @suggested key index { <Suggestion reading={event}/> }
    </div>
    if entry.phrase.shown_flag() is some(flag) {
      <p class="note warning"><Icon name={icons.triangle_alert}/>{flag.explanation}</p>
    }
    for index, note in entry.phrase.notes key index { <p class="note">{note}</p> }
  </div>
}

view MarkChip(mark: Mark, is_open: Bool) {
  <button
    id="mark-{mark.id}"
    aria-label="Open {explain.title(mark)}"
    aria-current={marking.mark?.id == mark.id}
    on.click={marking.inspect(mark.id)}
    class="plain tag"
    data-label={mark.label()}
    class.disputed={mark.is_in_dispute()}
  >
    if mark.is_in_dispute() { <Icon name={icons.scale}/> }
    {mark.label().title}
    if desk.account.figures is some(figures) and figures.issue(mark.id) is some(issue) {
      <span class="stake" class.costly={issue.verdict == :changes_bill}>
        {explain.stake(issue)}
      </span>
    }
    if is_open { <strong class="no-end">" no end"</strong> }
  </button>
}

view Suggestion(reading: Reading) {
  live name = "{reading.label.title}, {explain.period(reading)}"

  <span class="suggestion" data-label={reading.label}>
    <button class="plain tag" aria-label="Mark {@name}" on.click={marking.accept([reading])}>
      <Icon name={icons.plus}/>
      "{reading.label.title}"
      if reading.end is some(end) {
        " to {wording.since(reading.start.at, end.at)}?"
      } else {
        ", no end?"
      }
    </button>
    if reading.label != :laytime {
      <button
        class="plain tag"
        aria-label="Dismiss {@name}"
        data-tip="Not an event"
        on.click={marking.dismiss(reading)}
      >
        <Icon name={icons.x}/>
      </button>
    }
  </span>
}

view RailLine(rail: Rail) {
  <div
    class="rail"
    class.disputed={rail.mark.is_in_dispute()}
    class.open={rail.is_open}
    class.single={rail.first_row == rail.last_row}
    data-label={rail.mark.label()}
    style.grid-column={rail.lane + 1}
    style.grid-row="{rail.first_row} / {max(rail.last_row, rail.first_row + 1)}"
  ></div>
}
