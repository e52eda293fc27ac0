// The terms that say when the clock starts, and which time is calendar time. Fields that have to
// make sense together are drafts until their button is pressed.
import icons { Icon }
import time { Date, TimeOfDay }
import ../rules/calendar { DayMinute, Holiday, WeekTime, Weekday, WeeklyPeriod }
import ../rules/notice { NoonRule, OfficeHours }
import ../state/desk
import ../wording

const usual_weekend = WeeklyPeriod {
  from: WeekTime { day: :saturday, time: 12 * 60 },
  to: WeekTime { day: :monday, time: 8 * 60 },
}

const usual_hours = OfficeHours { opens: 8 * 60, closes: 17 * 60 }

live terms = desk.call.terms

pub view ClockStart() {
  <fieldset>
    <legend>"When the clock starts"</legend>
    <OfficeHoursForm/>
    <label>
      <input
        type="checkbox"
        role="switch"
        checked={@terms.has_noon_rule}
        on.change={desk.change_terms(it => it.has_noon_rule = checked)}
      />
      "Use the noon rule instead of hours of notice"
    </label>
    if @terms.has_noon_rule {
      <NoonRuleForm/>
    } else {
      <label class="figure">
        "Hours of notice"
        <input
          inputmode="decimal"
          data-tip="The clock starts this long after the notice takes effect."
          value={@terms.notice}
          on.change={desk.change_terms(it => it.notice = value)}
        />
      </label>
    }
    <label>
      <input
        type="checkbox"
        role="switch"
        checked={@terms.work_starts_clock}
        on.change={desk.change_terms(it => it.work_starts_clock = checked)}
      />
      "Start sooner if cargo work does"
    </label>
  </fieldset>
}

pub view CalendarTime() {
  <fieldset>
    <legend>"Calendar time, which counts at Holiday's {@terms.clause(:holiday).rate}%"</legend>
    <WeeklyForm/>
    <Holidays/>
    <div>
      <label class="figure">
        "Used rate"
        <span class="input">
          <input
            inputmode="numeric"
            aria-label="Used rate"
            aria-describedby="used-rate-hint"
            value={@terms.used_rate}
            on.change={desk.change_terms(it => it.used_rate = value)}
          />
          <span>"%"</span>
        </span>
      </label>
      <small id="used-rate-hint" class="muted">
        "For calendar time that Cargo work covers. 0% is “even if used”, and 100% is “unless used”."
      </small>
    </div>
  </fieldset>
}

view OfficeHoursForm() {
  live shown = @terms.office_hours else usual_hours
  var opens = time_of(@shown.opens)
  var closes = time_of(@shown.closes)
  var refusal = ""

  task follow_terms {
    restart on @terms.office_hours

    (@opens, @closes, @refusal) = (time_of(@shown.opens), time_of(@shown.closes), "")
  }

  fn submit() {
    @refusal = ""
    hours = OfficeHours(minute_of(@opens), minute_of(@closes)) catch refused {
      @refusal = refused.reason
      return
    }

    desk.change_terms(it => it.office_hours = hours)
  }

  <Term
    name="Office hours"
    in_force={@terms.office_hours.map(wording.office_hours)}
    refusal={@refusal}
    on.submit={submit()}
  >
    <label>"Office opens" <input type="time" required value={edit @opens}/></label>
    <label>"Office closes" <input type="time" required value={edit @closes}/></label>
    <button aria-label="Set the office hours">"Set"</button>
    <button
      type="button"
      class="ghost"
      aria-label="Remove the office hours"
      disabled={@terms.office_hours is none}
      on.click={desk.change_terms(it => it.office_hours = none)}
    >
      "Remove"
    </button>
  </Term>
}

view NoonRuleForm() {
  live rule = @terms.noon_rule
  var afternoon = time_of(@rule.afternoon)
  var morning = time_of(@rule.morning)
  var refusal = ""

  task follow_terms {
    restart on @rule

    (@afternoon, @morning, @refusal) = (time_of(@rule.afternoon), time_of(@rule.morning), "")
  }

  fn submit() {
    @refusal = ""
    starts = NoonRule(minute_of(@afternoon), minute_of(@morning)) catch refused {
      @refusal = refused.reason
      return
    }

    desk.change_terms(it => it.noon_rule = starts)
  }

  <Term
    name="Noon rule"
    in_force={wording.noon_rule(@rule)}
    refusal={@refusal}
    on.submit={submit()}
  >
    <label>"Afternoon start" <input type="time" required value={edit @afternoon}/></label>
    <label>"Morning start" <input type="time" required value={edit @morning}/></label>
    <button aria-label="Set the noon rule's starts">"Set"</button>
  </Term>
}

view WeeklyForm() {
  live weekly = @terms.calendar.weekly
  live shown = @weekly else usual_weekend
  var from = draft_of(@shown.from)
  var to = draft_of(@shown.to)
  var refusal = ""

  task follow_terms {
    restart on @weekly

    (@from, @to, @refusal) = (draft_of(@shown.from), draft_of(@shown.to), "")
  }

  fn submit() {
    @refusal = ""
    period = WeeklyPeriod(@from.week_time(), @to.week_time()) catch refused {
      @refusal = refused.reason
      return
    }

    desk.change_terms(it => it.calendar.weekly = period)
  }

  <Term
    name="Weekly period"
    in_force={@weekly.map(wording.weekly_period)}
    refusal={@refusal}
    on.submit={submit()}
  >
    <WeekTimeFields name="From" draft={edit @from}/>
    <WeekTimeFields name="Up to" draft={edit @to}/>
    <button aria-label="Set the weekly period">"Set"</button>
    <button
      type="button"
      class="ghost"
      aria-label="Remove the weekly period"
      disabled={@weekly is none}
      on.click={desk.change_terms(it => it.calendar.weekly = none)}
    >
      "Remove"
    </button>
  </Term>
}

data WeekTimeDraft { day: Weekday, time: TimeOfDay }

fn draft_of(given: WeekTime) -> WeekTimeDraft {
  WeekTimeDraft { day: given.day, time: time_of(given.time) }
}

fn WeekTimeDraft.week_time(self) -> WeekTime { WeekTime { day: @day, time: minute_of(@time) } }

view WeekTimeFields(name: Str, edit draft: WeekTimeDraft) {
  <div class="week-time">
    <label>
      "{name} day"
      <select value={edit @draft.day}>
        for day in Weekday.all { <option value={day.name}>{day.title}</option> }
      </select>
    </label>
    <label>"{name} time" <input type="time" required value={edit @draft.time}/></label>
  </div>
}

view Holidays() {
  live listed = @terms.calendar.holidays.sorted_by(holiday => holiday.date)
  var date: Date? = none
  var name = ""
  var refusal = ""

  task follow_terms {
    restart on @listed

    @refusal = ""
  }

  fn add() {
    day = @date else {
      @refusal = "A holiday needs a real date."
      return
    }

    var changed = copy @terms.calendar
    changed.add_holiday(Holiday { date: day, name: @name.trim() }) catch refused {
      @refusal = refused.reason
      return
    }

    desk.change_terms(it => it.calendar = changed)
    (@date, @name) = (none, "")
  }

  <div>
    <Term
      name="Holidays"
      in_force={if @listed.is_empty() { none } else { "{@listed.size} listed" }}
      refusal={@refusal}
      on.submit={add()}
    >
      <label>"Holiday date" <input type="date" value={edit @date}/></label>
      <label>"Holiday name" <input placeholder="Optional" value={edit @name}/></label>
      <button aria-label="Add the holiday">"Add"</button>
    </Term>
    <ul class="holidays" aria-label="Listed holidays" tabindex="-1">
      for holiday in @listed {
        <li>
          <span>{wording.holiday(holiday)}</span>
          <button
            class="ghost icon small"
            aria-label="Remove {wording.holiday(holiday)}"
            on.click={desk.change_terms(it => it.calendar.remove_holiday(holiday.date))}
          >
            <Icon name={icons.x}/>
          </button>
        </li>
      }
    </ul>
  </div>
}

// The heading says what's in force, which the fields may not.
view Term(name: Str, in_force: Text?, refusal: Str, children: view(), on.submit) {
  <form class="term" aria-label={name} on.submit={on.submit()}>
    <p class="in-force">"{name}: "<strong>{in_force else "none"}</strong></p>
    children()
    if not refusal.is_empty() { <p class="danger" role="alert">{refusal}</p> }
  </form>
}

fn time_of(minute: DayMinute) -> TimeOfDay { TimeOfDay.from_ms_since_midnight(minute * 60_000) }

fn minute_of(typed: TimeOfDay) -> DayMinute { typed.hour * 60 + typed.minute }
