// The questions that keep the totals provisional, each with a way to answer it.
import icons { Icon }
import ../explain
import ../rules/queries { Query }
import ../state/desk
import ../state/marking
import ../state/screen

pub view QueryList() {
  if desk.account.queries.is_empty() {
    left = desk.account.suggestions.size
    if left > 0 {
      <p class="unmarked">
        "Not counted: {left.with_noun("suggested event", "suggested events")} that you haven't marked."
      </p>
    }
    return
  }
  <ul class="queries" aria-label="Queries" tabindex="-1">
    for index, query in desk.account.queries key index {
      <li>
        <Icon name={icons.circle_question_mark}/>
        <p>{explain.question(query)}</p>
        <Answers query={query}/>
      </li>
    }
  </ul>
}

// Undo doesn't outlast a reload, so an answer can be taken back here too.
pub view ApprovedLines() {
  if desk.call.approved.is_empty() { return }
  <details class="approved">
    <summary>"Answered as right: {desk.call.approved.size.with_noun("line", "lines")}"</summary>
    <ul aria-label="Lines that are right" tabindex="-1">
      for index, approval in desk.call.approved key index {
        <li>
          <p>{explain.quoted_line(approval.text, approval.line_number)}</p>
          <button
            class="small"
            aria-label="Take back the answer for line {approval.line_number}"
            on.click={desk.change(call => call.withdraw(approval))}
          >
            "Take back"
          </button>
        </li>
      }
    </ul>
  </details>
}

view Answers(query: Query) {
  match query {
    :no_terms => <button class="small" on.click={screen.enter_terms()}>"Enter the terms"</button>
    :undated_lines => <button class="small" on.click={screen.show_overlay(:edit_diary)}>
      "Correct the diary"
    </button>
    :unclear_line(line, _) => {
      <button class="small" on.click={screen.show_overlay(:edit_diary)}>"Correct the diary"</button>
      // With a key, a double click doesn't answer the line that takes this one's place.
      <button key={line.number} class="small" on.click={desk.change(call => call.approve(line))}>
        "It's right as it stands"
      </button>
    }
    :no_laytime => if desk.account.suggestions.first_where(event => event.label == :laytime)
        is some(found) {
      <button
        class="small"
        data-tip="From the notice of readiness"
        on.click={marking.accept([found])}
      >
        "Use the suggestion"
      </button>
    } else if not screen.is_wide {
      <button class="small" on.click={screen.show_half(:diary)}>"Go to the diary"</button>
    }
    :flawed(mark, party, :lost_phrase(side)) => <button
      class="small"
      on.click={marking.begin_move(mark.id, party, side)}
    >
      "Find its {side.name}"
    </button>
    :flawed(mark, party, :in_doubt) => {
      <button class="small" on.click={marking.inspect(mark.id)}>"Open it"</button>
      <button class="small" on.click={desk.change_mark(mark.id, it => it.clear_doubt(party))}>
        "It's still right"
      </button>
    }
    :flawed(mark, party, _) => <button
      class="small"
      on.click={marking.begin_move(mark.id, party, :end)}
    >
      "Give it an end"
    </button>
    :unconfirmed(mark, concern) => {
      <button class="small" on.click={marking.inspect(mark.id)}>"Open it"</button>
      <button
        key={mark.id}
        class="small"
        on.click={desk.change_mark(mark.id, it => it.confirm_used_time())}
      >
        if concern is :worked_holiday(_, _) { "Confirm the holiday" } else { "Confirm the work" }
      </button>
    }
    :unmarked_without_end(event) => {
      <button class="small" on.click={marking.accept_and_end(event)}>"Mark it"</button>
      <button class="small" on.click={marking.dismiss(event)}>"Not an event"</button>
    }
  }
}
