// One mark's readings and comments.
import icons { Icon }
import router
import ../explain
import ../rules/clock { Rate }
import ../rules/marks { Comment, Mark, Party, Side }
import ../rules/terms { Label }
import ../state/desk
import ../state/marking
import ../wording

pub view MarkEditor(mark: Mark) {
  fn dispute() {
    terms = desk.call.terms
    desk.change_mark(mark.id, it => it.dispute(terms))
  }

  if desk.account.figures is some(figures) and figures.issue(mark.id) is some(issue) {
    <p class="effect">
      <strong>"{explain.verdict_title(issue.verdict)}. "</strong>
      {
        explain.verdict_reason(issue.verdict)
          else "Its share of the gap is {wording.money(issue.price.share, figures.case.terms.currency)}."
      }
    </p>
  }
  <div class="readings">
    if mark.position is :agreed(_) {
      <ReadingFields mark={mark} party={:owners} whose="Agreed"/>
    } else {
      for party in Party.all {
        <ReadingFields mark={mark} party={party} whose="{party.title}'"/>
      }
    }
  </div>
  <div class="row">
    if mark.position is :agreed(_) {
      <button class="small" on.click={dispute()}><Icon name={icons.scale}/>"Dispute it"</button>
    } else if mark.settled_for() is some(winner) {
      <span class="badge success">"Settled for the {winner.name}"</span>
      <button class="small" on.click={desk.change_mark(mark.id, it => it.settle(none))}>
        "Reopen"
      </button>
    } else {
      <button class="small" on.click={desk.change_mark(mark.id, it => it.withdraw_dispute())}>
        "It isn't disputed"
      </button>
    }
    <button class="small ghost danger end" on.click={marking.remove(mark.id)}>
      <Icon name={icons.trash_2}/>"Remove mark"
    </button>
  </div>
  <Comments mark={mark}/>
}

view ReadingFields(mark: Mark, party: Party, whose: Str) {
  live reading = mark.stated_by(party)
  live is_shared = mark.position is :agreed(_)
  live contract_rate = desk.call.terms.clause(@reading.label).rate

  fn relabel(label: Label) { desk.change_mark(mark.id, it => it.relabel(party, label)) }
  fn set_rate(rate: Rate?) { desk.change_mark(mark.id, it => it.set_rate(party, rate)) }

  <div
    class="reading"
    role="group"
    aria-label="{whose} reading"
    data-party={if @is_shared { none } else { some(party) }}
    class.lost={mark.settled_for() == party.other()}
  >
    <h4>"{whose} reading"</h4>
    if not mark.is_laytime() {
      <div class="treatment">
        <select aria-label="{whose} label" value={@reading.label} on.change={relabel(value)}>
          for label in Label.all {
            if label != :laytime { <option value={label.name}>{label.title}</option> }
          }
        </select>
        <span class="input">
          <input
            inputmode="numeric"
            aria-label="{whose} percentage that counts"
            data-tip="The share of this time that counts. Leave it blank for the contract's rate."
            placeholder="{@contract_rate}"
            value={@reading.rate}
            on.change={set_rate(value)}
          />
          <span>"%"</span>
        </span>
      </div>
    }
    for side in Side.all {
      anchor = if side == :start { some(@reading.start) } else { @reading.end }
      <button
        class="plain anchor"
        aria-label="Change {whose} {side.name}"
        on.click={marking.begin_move(mark.id, party, side)}
      >
        <small>
          if side == :start { "From" } else { "To" }
        </small>
        if anchor is some(found) {
          <span><time>{wording.moment(found.at)}</time>" " <q>{found.words}</q></span>
        } else {
          <span class="warning">"No end yet"</span>
        }
        <Icon name={icons.pencil}/>
      </button>
    }
  </div>
}

// Comments that haven't been added yet, by call and mark. They outlast a visit to another mark.
var drafts = Map<(Int, Int), Comment>()

// A new mark may be given the id of one that has gone.
tested claim @drafts.all((place, _) => has_mark(desk.calls, place))

task drop_stray_drafts {
  restart on desk.calls

  @drafts.retain((place, _) => has_mark(desk.calls, place))
}

task guard_drafts {
  run while @drafts.any((_, draft) => not draft.text.is_blank())

  await router.ask_before_leaving("Discard the comment that you haven't added?")
}

fn has_mark(calls: [desk.Filed], place: (Int, Int)) -> Bool {
  calls.any(filed => filed.id == place.0 and filed.call.marks.any(mark => mark.id == place.1))
}

view Comments(mark: Mark) {
  live place = (desk.open.id, mark.id)
  live draft: Comment = @drafts.get(@place) else Comment { by: none, text: "" }

  fn keep(comment: Comment) { @drafts[@place] = comment }

  fn add() {
    if @draft.text.is_blank() { return }
    comment = Comment { ..@draft, text: @draft.text.trim() }
    desk.change_mark(mark.id, it => it.comments.push(comment))
    keep(Comment { ..comment, text: "" })
  }

  fn remove(index: Int) {
    desk.change_mark(mark.id, it => if index < it.comments.size { _ = it.comments.remove(index) })
  }

  <ul class="comments" aria-label="Comments" tabindex="-1">
    for index, comment in mark.comments key index {
      <li data-party={comment.by}>
        <p><strong>"{comment.author()}: "</strong>{comment.text}</p>
        <button
          class="ghost icon small"
          aria-label="Delete comment {index + 1}"
          on.click={remove(index)}
        >
          <Icon name={icons.x}/>
        </button>
      </li>
    }
  </ul>
  <form class="new-comment" on.submit={add()}>
    <select
      aria-label="Comment by"
      value={@draft.by}
      on.change={keep(Comment { ..@draft, by: value })}
    >
      <option value="">"Clerk"</option>
      for party in Party.all { <option value={party.name}>{party.title}</option> }
    </select>
    <input
      aria-label="Comment"
      placeholder="A comment for the statement"
      value={@draft.text}
      on.input={keep(Comment { ..@draft, text: value })}
    />
    <button disabled={@draft.text.is_blank()}>"Add"</button>
  </form>
}
