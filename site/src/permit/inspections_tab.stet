// A permit's inspections and flags.
import icons { Icon }
import widgets/menus
import ../../../share/inspection_kind { InspectionKind }
import ../../../src/record/findings { FlagRecord, Requirement, ResultRecord }
import ../../../src/records { Record }
import ../dates { day_text }
import ./inspection_dialogs { InspectionDialog, InspectionTask }
import ./parts { FlaggedSheets, Reasoned }
import ./requirement_table { CheckedSheets, RequirementTable, StrikeButton }

pub view InspectionsTab(record: Record) {
  var chosen: InspectionTask? = none
  live findings = record.findings
  live open_flags = @findings.flags.filter(flag => flag.cleared is none)
  live cleared_flags = @findings.flags.filter(flag => flag.cleared is not none)

  if not @open_flags.is_empty() {
    <h2>"Open flags"</h2>
    <ul class="attention flags">
      for flag in @open_flags key flag.id {
        <li>
          <FlagText flag={flag}/>
          if record.may.inspect {
            <button
              aria-label="Clear flag {flag.kind.title}: {flag.summary}"
              on.click={@chosen = :clear(flag)}
            >
              "Clear flag"
            </button>
          }
        </li>
      }
    </ul>
  }

  <header class="part-header">
    <h2>"Required inspections"</h2>
    if record.may.manage {
      <RequireMenu required={@findings.required} on.choose={@chosen = value}/>
    }
  </header>
  <RequirementTable record={record} on.choose={@chosen = value}/>

  if not @cleared_flags.is_empty() {
    <h2>"Cleared flags"</h2>
    <ul class="attention settled cleared-flags">
      for flag in @cleared_flags key flag.id { <li><FlagText flag={flag}/></li> }
    </ul>
  }

  if not @findings.other_results.is_empty() {
    <h2>"Results that no longer count"</h2>
    <ul class="attention settled other-results">
      for other in @findings.other_results key other.recorded.entry {
        <li>
          <ResultText record={record} other={other}/>
          if record.may.inspect and other.struck is none {
            <StrikeButton mistake={other} on.choose={@chosen = value}/>
          }
        </li>
      }
    </ul>
  }

  if @chosen is some(chosen) {
    <InspectionDialog record={record} chosen={chosen} on.close={@chosen = none}/>
  }
}

view RequireMenu(required: [Requirement], on.choose: InspectionTask) {
  live others = InspectionKind.all.filter(kind => not required.any(it => it.kind == kind))

  <menus.Menu disabled={@others.is_empty()}>
    view label() { <Icon name={icons.plus}/>"Require another" }
    for kind in @others key kind {
      <menus.MenuItem on.click={on.choose(:add_requirement(kind))}>{kind.title}</menus.MenuItem>
    }
  </menus.Menu>
}

pub view FlagText(flag: FlagRecord) {
  <div>
    <p><strong>"{flag.kind.title}, passed {day_text(flag.passed_at)}: {flag.summary}"</strong></p>
    <FlaggedSheets flag={flag}/>
    <div class="reasons">
      if flag.submitted is some(submission) {
        <Reasoned verb="Submitted" stamp={submission}/>
        <Reasoned verb="Approved" stamp={flag.raised}/>
      } else {
        <Reasoned verb="Rescinded" stamp={flag.raised}/>
      }
      if flag.cleared is some(clearing) { <Reasoned verb="Cleared" stamp={clearing}/> }
    </div>
  </div>
}

view ResultText(record: Record, other: ResultRecord) {
  <div>
    <p class="row">
      <strong>"{other.kind.title} {other.outcome.name}"</strong>
      <span class="badge">
        if other.struck is none { "Replaced by a later result" } else { "Struck out" }
      </span>
    </p>
    <div class="reasons">
      <CheckedSheets checked={other.checked} in_force={record.in_force}/>
      <Reasoned verb="Recorded" stamp={other.recorded}/>
      if other.struck is some(striking) { <Reasoned verb="Struck out" stamp={striking}/> }
    </div>
  </div>
}
