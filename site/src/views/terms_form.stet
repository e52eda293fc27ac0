// The contract's terms. Each takes effect as soon as it's entered.
import widgets/toasts
import ../rules/terms { Clause, Currency, Label, Terms, parse_commission }
import ../state/desk
import ../wording
import ./calendar_form { CalendarTime, ClockStart }

live terms = desk.call.terms

pub view TermsForm() {
  <div class="terms">
    <Allowance/>
    <Rates/>
    <ClockStart/>
    <CalendarTime/>
    <fieldset class="clauses">
      <legend>"How much of each kind of time counts"</legend>
      for label in Label.all {
        if label.has_clause() { <ClauseFields label={label}/> }
      }
    </fieldset>
  </div>
}

view Allowance() {
  <fieldset>
    <legend>
      "Time allowed"
      if @terms.allowance() is some(ticks) { ": {wording.duration(ticks)}" }
    </legend>
    <label>
      "Given as"
      <select value={@terms.basis} on.change={desk.change_terms(it => it.basis = value)}>
        <option value="hours">"Fixed hours"</option>
        <option value="cargo">"Cargo ÷ daily rate"</option>
      </select>
    </label>
    if @terms.basis == :hours {
      <label>
        "Hours allowed"
        <input
          id="allowance"
          inputmode="decimal"
          value={@terms.hours}
          on.change={desk.change_terms(it => it.hours = value)}
        />
      </label>
    } else {
      <label>
        "Cargo, in tonnes"
        <input
          id="allowance"
          inputmode="decimal"
          value={@terms.cargo}
          on.change={desk.change_terms(it => it.cargo = value)}
        />
      </label>
      <label>
        "Tonnes a day"
        <input
          inputmode="numeric"
          value={@terms.cargo_per_day}
          on.change={desk.change_terms(it => it.cargo_per_day = value)}
        />
      </label>
    }
  </fieldset>
}

view Rates() {
  <fieldset>
    <legend>"Money"</legend>
    <label>
      "Currency"
      <select value={@terms.currency} on.change={desk.change_terms(it => it.currency = value)}>
        for currency in Currency.all { <option value={currency.name}>{currency.code}</option> }
      </select>
    </label>
    <label>
      "Demurrage a day"
      <input
        inputmode="decimal"
        data-tip="What charterers pay for time beyond the allowance."
        value={@terms.demurrage}
        on.change={desk.change_terms(it => it.demurrage = value)}
      />
    </label>
    <label>
      "Despatch a day"
      <input
        inputmode="decimal"
        data-tip="What owners pay for allowed time that isn't used."
        value={@terms.despatch}
        on.change={desk.change_terms(it => it.despatch = value)}
      />
    </label>
    <CommissionField/>
    <ExceptionsSwitch label="Exceptions end when the allowance runs out"/>
  </fieldset>
}

// This reads its own text, since a number's field wouldn't say why it had refused an entry.
view CommissionField() {
  fn store(typed: Str) {
    if parse_commission(typed) is some(commission) {
      desk.change_terms(it => it.commission = commission)
    } else {
      toasts.show("Commission has to be from 0 to 10%, with up to two decimals.", kind: :error)
    }
  }

  <label>
    "Commission"
    <span class="input">
      <input
        inputmode="decimal"
        aria-label="Commission"
        data-tip="What charterers keep out of the demurrage that they pay."
        value={@terms.commission.text()}
        on.change={store(value)}
      />
      <span>"%"</span>
    </span>
  </label>
}

pub view ExceptionsSwitch(label: Str) {
  <label class="switch">
    <input
      type="checkbox"
      role="switch"
      checked={@terms.exceptions_end}
      on.change={desk.change_terms(it => it.exceptions_end = checked)}
    />
    {label}
  </label>
}

view ClauseFields(label: Label) {
  live clause = @terms.clause(label)

  fn store(clause: Clause) { desk.change_terms(it => it.clauses[label] = clause) }

  <div class="clause">
    <span class="tag" data-label={label}>{label.title}</span>
    <span class="input">
      <input
        inputmode="numeric"
        aria-label="{label.title}: percentage that counts"
        value={@clause.rate}
        on.change={store(Clause { ..@clause, rate: value })}
      />
      <span>"%"</span>
    </span>
    <input
      aria-label="{label.title}: clause"
      placeholder="Clause"
      value={@clause.reference}
      on.change={store(Clause { ..@clause, reference: value.trim() })}
    />
  </div>
}
