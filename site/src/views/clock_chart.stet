// The marks, the minutes that each party counts, and the time used as it climbs to the allowance.
import page
import ../explain
import ../layout/chart { Bar, Scale }
import ../rules/account { Figures }
import ../rules/calendar { Calendar }
import ../rules/clock { Run }
import ../rules/marks { Party }
import ../state/marking
import ../wording
import ./playhead { Playhead }
import ./terms_form { ExceptionsSwitch }

pub view ClockChart(figures: Figures) {
  var position: F64? = none
  var hovered: F64? = none
  live scale = chart.scale_of(figures)
  live shown = (if @hovered is none { @position } else { @hovered }).map(at => @scale.minute_at(at))

  fn follow_pointer(event: PointerEvent) {
    plot = page.rect(".climb .track") else return
    fraction = (event.client_x - plot.x) / plot.width
    @hovered = if fraction < 0.0 or event.touch { none } else { fraction }
  }

  <section class="clock" aria-label="The clock">
    <header>
      <p>"Stripes are disputes. Dips are time that's deducted."</p>
      <ExceptionsSwitch label="Once on demurrage, always on demurrage"/>
    </header>
    <div class="chart" on.pointermove={follow_pointer(event)} on.pointerleave={@hovered = none}>
      <Days scale={@scale}/>
      <CalendarLane calendar={figures.case.terms.calendar} scale={@scale}/>
      for lane in chart.lanes(figures.case.marks) {
        <div class="lane" data-label={lane.label}>
          <span class="name">{lane.label.title}</span>
          <div class="track">
            for bar in lane.bars key bar.mark.id { <MarkBar bar={bar} scale={@scale}/> }
          </div>
        </div>
      }
      for party in Party.all {
        <Strip party={party} run={figures.of(party).run} scale={@scale}/>
      }
      <Climb figures={figures} scale={@scale}/>
      if @shown is some(at) {
        <div class="days"><div class="cursor" style.left="{@scale.x(at)}%"></div></div>
      }
    </div>
    <Playhead figures={figures} scale={@scale} position={edit @position} shown={@shown}/>
  </section>
}

view Days(scale: Scale) {
  live starts = scale.days()

  <div class="days" aria-hidden="true">
    for index, start in @starts key index {
      <div
        class="day-column"
        style.left="{scale.x(start)}%"
        style.width="{scale.width(start, @starts.get(index + 1) else scale.to)}%"
      >
        <span>"{wording.weekday(start)} {wording.date_of(start).day}"</span>
      </div>
    }
  </div>
}

// Calendar time has a lane of its own, and shades all the others.
view CalendarLane(calendar: Calendar, scale: Scale) {
  live spans = scale.calendar_spans(calendar)

  if @spans.is_empty() { return }
  <div class="lane calendar" data-label="holiday">
    <span class="name">"Calendar time"</span>
    <div class="days">
      for (from, to) in @spans key from {
        <div
          class="time-off"
          role="img"
          aria-label="Calendar time, {wording.period(from, to)}"
          style.left="{scale.x(from)}%"
          style.width="{scale.width(from, to)}%"
        ></div>
      }
    </div>
  </div>
}

view MarkBar(bar: Bar, scale: Scale) {
  <button
    class="plain bar"
    class.disputed={bar.mark.is_in_dispute()}
    class.open={bar.is_open}
    aria-label="Show {explain.title(bar.mark)}"
    aria-current={marking.mark?.id == bar.mark.id}
    style.left="{scale.x(bar.from)}%"
    style.width="{scale.width(bar.from, bar.to)}%"
    on.click={marking.inspect(bar.mark.id)}
  >
    if bar.is_open { "?" }
  </button>
}

// Each stretch is as tall as the share of it that counts.
view Strip(party: Party, run: Run, scale: Scale) {
  <div class="lane strip" data-party={party}>
    <span class="name">"{party.title} count"</span>
    <div class="track">
      for stretch in run.stretches key stretch.from {
        <div
          class="stretch"
          class.over={run.is_over(stretch)}
          style.left="{scale.x(stretch.from)}%"
          style.width="{scale.width(stretch.from, stretch.to)}%"
          style.height="{stretch.rate}%"
        ></div>
      }
      if run.laytime.exceptions_end and run.ran_out_at() is some(at) {
        <div
          class="over-label"
          style.left="{scale.x(at)}%"
          style.width="{scale.width(at, run.laytime.end)}%"
        >
          <span>"On demurrage"</span>
        </div>
      }
    </div>
  </div>
}

view Climb(figures: Figures, scale: Scale) {
  live allowance = figures.case.tariff.allowance
  live level = scale.y(@allowance)

  <div class="lane climb">
    <span class="name">"Time used"</span>
    <div class="track">
      <div class="demurrage" style.height="{@level}%"></div>
      <span class="allowance" class.low={@level < 18.0} style.top="{@level}%">
        "{wording.duration(@allowance)} allowed"
      </span>
      <svg
        viewBox="0 0 100 100"
        preserveAspectRatio="none"
        role="img"
        aria-label="Time used on each reading"
      >
        for party in Party.all {
          corners =
            scale.curve(figures.of(party).run).map(((x, y)) => "{x.to_fixed(2)},{y.to_fixed(2)}")
          <polyline data-party={party} points={corners.join(" ")}/>
        }
      </svg>
      for party in Party.all {
        at = figures.of(party).run.ran_out_at() else continue
        <span
          class="ran-out"
          data-party={party}
          style.left="{scale.x(at)}%"
          style.top="{@level}%"
        ></span>
      }
    </div>
  </div>
}
