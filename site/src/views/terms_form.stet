// The contract's terms. Each takes effect as soon as it's entered.
import ../rules/terms { Clause, Currency, Label, Terms }
import ../state/desk
import ../wording

live terms = desk.call.terms

fn change(make_change: fn(edit Terms)) { desk.change(call => make_change(edit call.terms)) }

pub view TermsForm() {
  <div class="terms">
    <Allowance/>
    <Rates/>
    <fieldset class="clauses">
      <legend>"How much of each kind of time counts"</legend>
      for label in Label.all {
        if label.has_clause() { <ClauseFields label={label}/> }
      }
    </fieldset>
  </div>
}

view Allowance() {
  <fieldset>
    <legend>
      "Time allowed"
      if @terms.allowance() is some(ticks) { ": {wording.duration(ticks)}" }
    </legend>
    <label>
      "Given as"
      <select value={@terms.basis} on.change={change(it => it.basis = value)}>
        <option value="hours">"Fixed hours"</option>
        <option value="cargo">"Cargo ÷ daily rate"</option>
      </select>
    </label>
    if @terms.basis == :hours {
      <label>
        "Hours allowed"
        <input
          id="allowance"
          inputmode="decimal"
          value={@terms.hours}
          on.change={change(it => it.hours = value)}
        />
      </label>
    } else {
      <label>
        "Cargo, in tonnes"
        <input
          id="allowance"
          inputmode="decimal"
          value={@terms.cargo}
          on.change={change(it => it.cargo = value)}
        />
      </label>
      <label>
        "Tonnes a day"
        <input
          inputmode="numeric"
          value={@terms.cargo_per_day}
          on.change={change(it => it.cargo_per_day = value)}
        />
      </label>
    }
    <label>
      "Hours of notice"
      <input
        inputmode="decimal"
        data-tip="The clock starts this long after the phrase that opens laytime."
        value={@terms.notice}
        on.change={change(it => it.notice = value)}
      />
    </label>
  </fieldset>
}

view Rates() {
  <fieldset>
    <legend>"Money"</legend>
    <label>
      "Currency"
      <select value={@terms.currency} on.change={change(it => it.currency = value)}>
        for currency in Currency.all { <option value={currency.name}>{currency.code}</option> }
      </select>
    </label>
    <label>
      "Demurrage a day"
      <input
        inputmode="decimal"
        data-tip="What charterers pay for time beyond the allowance."
        value={@terms.demurrage}
        on.change={change(it => it.demurrage = value)}
      />
    </label>
    <label>
      "Despatch a day"
      <input
        inputmode="decimal"
        data-tip="What owners pay for allowed time that isn't used."
        value={@terms.despatch}
        on.change={change(it => it.despatch = value)}
      />
    </label>
    <ExceptionsSwitch label="Exceptions end when the allowance runs out"/>
  </fieldset>
}

pub view ExceptionsSwitch(label: Str) {
  <label class="switch">
    <input
      type="checkbox"
      role="switch"
      checked={@terms.exceptions_end}
      on.change={change(it => it.exceptions_end = checked)}
    />
    {label}
  </label>
}

view ClauseFields(label: Label) {
  live clause = @terms.clause(label)

  fn store(clause: Clause) { change(it => it.clauses[label] = clause) }

  <div class="clause">
    <span class="tag" data-label={label}>{label.title}</span>
    <span class="input">
      <input
        inputmode="numeric"
        aria-label="{label.title}: percentage that counts"
        value={@clause.rate}
        on.change={store(Clause { ..@clause, rate: value })}
      />
      <span>"%"</span>
    </span>
    <input
      aria-label="{label.title}: clause"
      placeholder="Clause"
      value={@clause.reference}
      on.change={store(Clause { ..@clause, reference: value.trim() })}
    />
  </div>
}
