// A permit's inspections and flags.
import ../../../src/record/findings { FlagRecord, ResultRecord }
import ../../../src/records { Record }
import ../dates { day_text }
import ./parts { Reasoned }
import ./requirement_table { CheckedSheets, RequirementTable }

pub view InspectionsTab(record: Record) {
  live findings = record.findings
  live open_flags = @findings.flags.filter(flag => flag.cleared is none)
  live cleared_flags = @findings.flags.filter(flag => flag.cleared is not none)

  if not @open_flags.is_empty() {
    <h2>"Open flags"</h2>
    <ul class="attention flags">
      for flag in @open_flags key flag.id { <li><FlagText flag={flag}/></li> }
    </ul>
  }

  <header class="part-header"><h2>"Required inspections"</h2></header>
  <RequirementTable record={record}/>

  if not @cleared_flags.is_empty() {
    <h2>"Cleared flags"</h2>
    <ul class="attention settled cleared-flags">
      for flag in @cleared_flags key flag.id { <li><FlagText flag={flag}/></li> }
    </ul>
  }

  if not @findings.other_results.is_empty() {
    <h2>"Results that no longer count"</h2>
    <ul class="attention settled other-results">
      for other in @findings.other_results key other.recorded.entry {
        <li><ResultText record={record} other={other}/></li>
      }
    </ul>
  }
}

pub view FlagText(flag: FlagRecord) {
  <div>
    <p><strong>"{flag.kind.title}, passed {day_text(flag.passed_at)}: {flag.summary}"</strong></p>
    <div class="reasons">
      if flag.submitted is some(submission) {
        <Reasoned verb="Submitted" stamp={submission}/>
        <Reasoned verb="Approved" stamp={flag.raised}/>
      } else {
        <Reasoned verb="Rescinded" stamp={flag.raised}/>
      }
      if flag.cleared is some(clearing) { <Reasoned verb="Cleared" stamp={clearing}/> }
    </div>
  </div>
}

view ResultText(record: Record, other: ResultRecord) {
  <div>
    <p class="row">
      <strong>"{other.kind.title} {other.outcome.name}"</strong>
      <span class="badge">
        if other.struck is none { "Replaced by a later result" } else { "Struck out" }
      </span>
    </p>
    <div class="reasons">
      <CheckedSheets checked={other.checked} in_force={record.in_force}/>
      <Reasoned verb="Recorded" stamp={other.recorded}/>
      if other.struck is some(striking) { <Reasoned verb="Struck out" stamp={striking}/> }
    </div>
  </div>
}
