// The two bills and the gap between them.
import ../explain
import ../rules/account { Figures }
import ../rules/marks { Party }
import ../state/desk
import ../wording

pub view Summary() {
  <section class="summary" aria-label="The bill">
    <header>
      <h2>"The bill for delay"</h2>
      <p class="wide-only">"Charterers hire the ship, and pay its owners if it's kept too long."</p>
      <span
        class="badge standing"
        role="status"
        class.success={desk.account.is_final}
        class.warning={not desk.account.is_final}
      >
        {explain.standing(desk.account)}
      </span>
    </header>
    if desk.account.figures is some(figures) {
      <dl class="bills">
        <Bill party={:owners} figures={figures}/>
        <Bill party={:charterers} figures={figures}/>
        <div class="gap">
          <dt>"Between them"</dt>
          <Amount cents={figures.gap()}/>
          <dd>{explain.disputes(figures)}</dd>
        </div>
      </dl>
    } else {
      <dl class="bills waiting">
        for party in Party.all {
          <div data-party={party}><dt>"{party.title}' reading"</dt><dd>"Not priced yet"</dd></div>
        }
        <div class="gap"><dt>"Between them"</dt><dd>"Not priced yet"</dd></div>
      </dl>
    }
  </section>
}

view Bill(party: Party, figures: Figures) {
  live reckoning = figures.of(party)

  <div data-party={party}>
    <dt>"{party.title}' reading"</dt>
    <Amount cents={@reckoning.bill}/>
    if figures.bears_commission(party) {
      <dd class="commission">
        "After {wording.percentage(figures.case.terms.commission)} commission"
      </dd>
    }
    <dd>{explain.who_pays(@reckoning.bill)}</dd>
    <dd>{explain.time_balance(@reckoning)}</dd>
  </div>
}

view Amount(cents: Int) {
  <dd class="amount">
    <small>"{desk.call.terms.currency.code} "</small>{wording.amount(cents.abs())}
  </dd>
}
