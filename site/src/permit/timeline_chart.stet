// A chart with a lane for each sheet. A bar is a revision's time in force, and a dot an inspection
// that checked the sheet. Each leads to the permit as it stood at that moment.
import locale
import ../../../share/town
import ../../../src/record/findings { ResultRecord }
import ../../../src/record/timeline { Period }
import ../../../src/records { Axis, Record }
import ../dates { day_text }

pub view TimelineChart(record: Record, axis: Axis) {
  live results = record.findings.required.filter_map(it => copy it.latest)
    + record.findings.other_results.filter(it => it.struck is none)

  <header class="part-header">
    <h2>"In force over time"</h2>
    <ul class="legend">
      <li><span class="key bar is-current"></span>"In force"</li>
      <li><span class="key bar"></span>"Earlier"</li>
      <li><span class="key visit"></span>"Passed"</li>
      <li><span class="key visit is-failed"></span>"Failed"</li>
    </ul>
  </header>
  <div class="timeline">
    for sheet in record.sheets key sheet.number {
      <span class="sheet-number">{sheet.number}</span>
      <div class="lane">
        for period in record.periods if period.revision.sheet == sheet.number key period.entry {
          <Bar period={period} axis={axis}/>
        }
        for visit in @results
            if visit.checked.any(it => it.sheet == sheet.number)
            key visit.recorded.entry {
          <Visit visit={visit} sheet={sheet.number} axis={axis}/>
        }
        <span class="unknown" style.left="{percent(axis, axis.shown_until)}%"></span>
      </div>
    }
    <div class="ticks" aria-hidden="true">
      for at in ticks(axis) key at {
        <span style.left="{percent(axis, at)}%">{tick_text(axis, at)}</span>
      }
    </div>
  </div>
}

view Bar(period: Period, axis: Axis) {
  live text = "{period.revision.name()}: {period_text(period)}"

  <a
    class="bar"
    class.is-current={period.until is none}
    href="?entry={period.entry}"
    aria-label={@text}
    data-tip={@text}
    style.left="{percent(axis, period.from)}%"
    style.right="{100 - percent(axis, period.until else axis.shown_until)}%"
  >
    "Rev {period.revision.label}"
  </a>
}

view Visit(visit: ResultRecord, sheet: Str, axis: Axis) {
  live text = "{visit.kind.title} {visit.outcome.name} on {day_text(visit.recorded.at)}"

  <a
    class="visit"
    class.is-failed={visit.outcome is :failed}
    href="?entry={visit.recorded.entry}"
    aria-label="{sheet}: {@text}"
    data-tip={@text}
    style.left="{percent(axis, visit.recorded.at)}%"
  ></a>
}

pub fn period_text(period: Period) -> Text {
  until = period.until else return "in force since {day_text(period.from)}"
  "in force from {day_text(period.from)} to {day_text(until)}"
}

// How far along the axis a moment is, to a tenth of a percent.
fn percent(axis: Axis, at: Moment) -> F64 {
  length = max(1, (axis.end - axis.start).ms())
  F64(((at - axis.start).ms() * 1_000 / length).clamp(0, 1_000)) / 10.0
}

// Up to five evenly spaced days. Each is marked at its noon, which a change to daylight saving time
// can't move to another date.
fn ticks(axis: Axis) -> List<Moment> {
  days = max(1, (axis.end - axis.start + 12h).ms() / 24h.ms())
  step = days.ceil_div(5)
  List.filled_by(days.ceil_div(step), i => axis.start + 24h * (i * step) + 12h)
}

fn tick_text(axis: Axis, at: Moment) -> Text {
  needs_year = axis.end - axis.start > 24h * 300
  locale.moment_date(at, if needs_year { :short } else { :month_and_day }, zone: town.time_zone)
}
