// Opens the registers in test/older_registers/, which are numbered from the oldest. Earlier
// releases saved them, so they mustn't be saved again by a newer build.
import test_tabs { css }
import extra/data_table { Query }
import server/scenarios { TestClient, anonymous, checkpoint }
import ./account { mailed_code, signed_in }
import ./helpers {
  field_errors, needs_a_letter, open_office, porch_for, record_for, refusal, rev, submitting,
  submitting_set,
}
import ./inspections
import ./main { play_on }
import ./notes
import ./people { invited }
import ./permits
import ./records
import ./register
import ./reset
import ./same_address
import ./sets { TypedRow }
import ./sheets

fn play_on_saved(register: [(Str, [u8])], scene: fn()) {
  paths = register.map(((name, _)) => "data/{name}")
  play_on(List.filled_by(paths.size, i => (paths[i][..], register[i].1[..])), scene)
}

// Scenes hash passwords in a faster way, so the saved ones don't work.
fn returning(name: Str) -> TestClient {
  since = checkpoint()
  anonymous().send(Server.reset.send_link("{name}@example.com"))
  anonymous().send(Server.reset.set_password(mailed_code(name, since), "a-password"))
  signed_in(name)
}

// ## 1. From before look-alike sheets and invisible texts were refused

// It has what would now be refused. Cal's permit has look-alike sheets and invisible texts, and his
// name and Rae's are invisible too. Dee was made a technician while her permit was open.
const with_look_alikes = embed "../test/older_registers/1_with_look_alikes/"
const cals_permit = "BP-2027-0001"
const dees_permit = "BP-2027-0002"
const unseen = "\u{ad}"

test "an older register opens with every entry as it was" with scenarios {
  play_on_saved(with_look_alikes, () => {
    tess = returning("tess")
    lines = [cals_permit, dees_permit].flat_map(number => record_for(tess, number).history)
    expect lines.map(it => (it.summary, it.stamp.name, it.stamp.reason)) == [
      ("Permit issued to {unseen}", "tess", unseen),
      ("A-101 Rev 0 submitted", unseen, "New."),
      ("A-101 Rev 0 approved", unseen, "\u{0}"),
      ("A.101 Rev 0 submitted", unseen, "New."),
      ("A.101 Rev 0 approved", unseen, "\u{0}"),
      ("Permit issued to dee", "tess", "Accepted."),
      ("S-1 Rev 0 submitted", "dee", "New."),
    ]

    record = record_for(tess, cals_permit)
    expect record.particulars.address == unseen and record.particulars.work == "..."
    expect record.sheets.map(it => (it.number, it.title)) == [("A-101", unseen), ("A.101", "Plan")]
    expect tess.send(Server.notes.list(cals_permit)).map(it => it.text) == [unseen]
  })
}

test "look-alike sheets and invisible texts that were saved stop nobody" with scenarios, test_tabs {
  play_on_saved(with_look_alikes, () => {
    (cal, rae) = (returning("cal"), returning("rae"))
    expect refusal(cal, Server.sheets.submit(cals_permit, "A.101", "1", unseen, "Retitled."))
      == needs_a_letter
    drawings = cal.open_tab("/permits/{cals_permit}")
    for sheet in ["A-101", "A.101"] {
      drawings.click("Revise {sheet}")
      drawings.type("Description of the change", "Door moved.")
      drawings.click("Submit for review")
      rae.send(Server.sheets.approve(cals_permit, rev(sheet, "1"), "Complies."))
    }

    expect record_for(cal, cals_permit).in_force == [rev("A-101", "1"), rev("A.101", "1")]
    expect refusal(cal, submitting(cals_permit, "A-0101", "0"))
      == "This permit already has A-101. Record a revision of that."

    tab = returning("tess").open_tab("/permits/{cals_permit}")
    tab.click("Amend details")
    tab.type("Work", "---")
    tab.type("Reason", "Left out.")
    tab.click("Amend it")
    expect field_errors(tab) == ["Work {needs_a_letter}"]
    tab.type("Work", "New porch")
    tab.click("Amend it")
    expect tab.texts(css(".title-block .work")) == ["New porch"]
    expect record_for(cal, cals_permit).particulars.owner == unseen
  })
}

test "a set can revise both of two saved look-alikes, and keep an invisible title" with scenarios {
  play_on_saved(with_look_alikes, () => {
    (cal, rae) = (returning("cal"), returning("rae"))
    rows = ["A-101", "A.101"].map(sheet => TypedRow { sheet, label: "1" })
    cal.send(submitting_set(cals_permit, rows))
    rae.send(Server.sets.approve(cals_permit, 1, "Complies."))
    expect record_for(cal, cals_permit).sheets.map(it => (it.in_force?.id.label else "", it.title))
      == [("1", unseen), ("1", "Plan")]
  })
}

test "a technician who already held an open permit keeps the role, but can't waive" with scenarios {
  play_on_saved(with_look_alikes, () => {
    dee = returning("dee")
    expect dee.send(Server.notes.list(dees_permit)).is_empty()
    expect refusal(dee, Server.permits.waive_inspection(dees_permit, :insulation, "Unheated."))
      == "You're this permit's contractor, so a colleague has to do that."
  })
}

// ## 2. From before there were sets

// The sample town, with two more rescindings. The text has what that release showed of it.
const before_sets = embed "../test/older_registers/2_before_sets/"
const as_it_was_shown: Str = embed "../test/older_registers/2_before_sets.txt"

// A line for each entry, and then one for each day with its drawings in force and its flags.
fn all_that_is_shown(reader: TestClient, number: Str) -> List<Text> {
  var lines = record_for(reader, number).history.map(
    it => ([Text(number), it.summary, it.stamp.name, it.stamp.reason] + it.effects).join(" | ")
  )
  for day in Set.of(reader.send(Server.records.show(number)).entry_days) {
    record = reader.send(Server.records.show(number, day)).record else panic("it had been issued")
    flags = record.findings.flags.map(it => {
      "{it.id.inspection}: {it.summary}, {if it.cleared is none { "open" } else { "cleared" }}"
    })

    lines.push((["{number} | {day}"] + record.in_force.map(it => it.name()) + flags).join(" | "))
  }

  lines
}

test "a register from before sets opens with every entry, flag and past day as it was"
    with scenarios {
  play_on_saved(before_sets, () => {
    admin = returning("admin")
    numbers = admin.send(Server.register.list(Query {})).rows.map(it => it.number).sorted()
    expect numbers.flat_map(it => all_that_is_shown(admin, it)).join("\n") == as_it_was_shown.trim()

    (inspector, number) = (invited("ian", :inspector).0, "DEMO-2026-0003")
    for flag in record_for(inspector, number).findings.flags.filter(it => it.cleared is none) {
      inspector.send(Server.inspections.clear_flag(number, flag.id, "Seen again."))
    }

    expect record_for(admin, number).obstacles == ["Still to pass: Insulation, Final building."]
  })
}

test "a permit that an older release saved is listed at its address" with scenarios {
  play_on_saved(before_sets, () => {
    (_, office) = (returning("admin"), open_office())
    number = office.issue_with(porch_for(office.cal_id, "7 cider mill road"))
    lines = office.ian.send(Server.same_address.others(number))
    expect lines.map(it => "{it.number} {it.contractor} {it.issued} {it.status.name}")
      == ["DEMO-2026-0001 Marisol Vega 2026-08-27 closed"]
  })
}
