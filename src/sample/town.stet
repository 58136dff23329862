// The sample town's permits. Between them, they leave each role something to do.
import time { Date }
import /share/sheet_revision { SheetRevision }
import ../model/entry { Author }
import ../state { Sample }
import ./job { Cast, Job, Site }

// In the order that they were issued.
pub fn samples(first: Cast, other_contractor: Author, today: Date) -> List<Sample> {
  // With a claim to go by, the proof of `State.rules` doesn't work through every sample's history.
  claim if succeeds { result.size == 7 }

  second = Cast { ..first, contractor: other_contractor }
  jobs = [
    garage(second, today),
    bakery(second, today),
    addition(first, today),
    deck(first, today),
    basement(second, today),
    porch(first, today),
    water_heater(first, today),
  ]

  jobs.map(job => job.finish())
}

// Finished and closed.
fn garage(cast: Cast, today: Date) -> Job {
  site = Site {
    address: "7 Cider Mill Road",
    work: "Detached two-car garage",
    owner: "Walter and June Pruitt",
  }

  var job = Job(cast, today, 96, site, [:footing, :framing, :final_building])
  job.submit_each([("A-101", "Plan and elevations"), ("S-101", "Slab and roof framing")])
  job.go_to(92)
  job.approve()
  job.go_to(84)
  job.inspect(:footing, :passed, ["S-101"], "Forms at 48 in. on undisturbed soil.")
  job.go_to(70)
  job.inspect(:framing, :passed, ["A-101", "S-101"], "Trusses tied down as drawn.")
  job.go_to(58)
  job.inspect(:final_building, :passed, ["A-101"], "Work complete.")
  job.go_to(57)
  job.record(:closed, "Every inspection has passed.")
  job
}

// Ready to close, after a flag that was cleared.
fn bakery(cast: Cast, today: Date) -> Job {
  site = Site {
    address: "118 Main Street",
    work: "Fit-out of a shop as a bakery",
    owner: "Hearthside Bread LLC",
  }

  var job = Job(cast, today, 71, site, [:plumbing, :mechanical, :fire_protection, :final_building])
  job.submit_each([
    ("A-101", "Floor and egress plan"),
    ("M-101", "Hood and ductwork"),
    ("P-101", "Waste and vent"),
  ])
  job.go_to(66)
  job.approve()
  job.go_to(52)
  job.inspect(:plumbing, :passed, ["P-101"], "Held a 10 ft head for 15 minutes.")
  job.go_to(44)
  job.revise("P-101", "1", "Grease interceptor moved to the rear yard.")
  job.go_to(41)
  job.approve("Sizing is unchanged, and access is better.")
  job.go_to(37)
  job.clear_flags("Saw the new run under test. The pass stands.")
  job.go_to(29)
  job.inspect(:mechanical, :passed, ["M-101"], "Duct welds passed the light test.")
  job.go_to(15)
  job.inspect(
    :fire_protection,
    :passed,
    ["A-101", "M-101"],
    "Hood system tripped, and the gas shut off.",
  )
  job.go_to(1)
  job.inspect(:final_building, :passed, ["A-101"], "Exits and signs are as drawn.")
  job
}

// Under way, with two flags open and a revision waiting.
fn addition(cast: Cast, today: Date) -> Job {
  site = Site {
    address: "42 Larkspur Lane",
    work: "Two-story rear addition, 640 sq ft",
    owner: "Nadia Haddad",
  }

  var job = Job(cast, today, 54, site, [
    :footing, :foundation, :framing, :electrical, :insulation, :final_building,
  ])
  job.submit_each([
    ("A-101", "First floor plan"),
    ("A-201", "Elevations"),
    ("E-101", "Power and lighting"),
    ("S-101", "Foundation plan"),
    ("S-201", "Floor and roof framing"),
  ])
  job.go_to(50)
  job.approve()
  job.go_to(44)
  job.inspect(:footing, :passed, ["S-101"], "20 by 10 in., with two #4 bars.")
  job.go_to(40)
  job.revise("S-101", "1", "North wall stepped up 16 in. to clear ledge.")
  job.go_to(38)
  job.approve("The engineer's letter confirms bearing on rock.")
  job.go_to(35)
  job.clear_flags("Stepped footing is pinned to ledge as shown.")
  job.inspect(:foundation, :passed, ["S-101"], "Anchor bolts and damp-proofing in place.")
  job.go_to(23)
  job.inspect(
    :framing,
    :failed,
    ["A-101", "S-201"],
    "No hangers on the joists at the stair opening.",
  )
  job.go_to(20)
  job.inspect(:framing, :passed, ["A-101", "S-201"], "Hangers fitted. The rest is as drawn.")
  job.go_to(17)
  job.inspect(:electrical, :passed, ["A-101", "E-101"], "Boxes and cable runs are as drawn.")
  job.note(cast.inspector, "The kitchen opening looks wider than drawn. Asked Carl for a revision.")
  job.go_to(14)
  job.revise("A-101", "1", "Kitchen opening widened from 6 ft to 10 ft.")
  job.go_to(12)
  job.send_back("Show the header's size, and how its load reaches the footing.")
  job.go_to(9)
  job.revise("A-101", "2", "10 ft kitchen opening, with a triple LVL header on new posts.")
  job.go_to(6)
  job.approve("Header and posts agree with the calculations.")
  job.note(
    cast.reviewer,
    "S-201 doesn't show the new header yet. Hold the framing flag until it does.",
  )
  job.go_to(2)
  job.revise("S-201", "1", "Adds the kitchen header and its posts, to match A-101 Rev 2.")
  job
}

// A failed inspection, and a revision that was returned.
fn deck(cast: Cast, today: Date) -> Job {
  site = Site {
    address: "305 Heron Pond Drive",
    work: "Raised deck with stairs",
    owner: "Tom Ashby",
  }

  var job = Job(cast, today, 30, site, [:footing, :framing, :final_building])
  job.submit_each([("A-101", "Deck plan and guards"), ("S-101", "Piers and framing")])
  job.go_to(27)
  job.approve()
  job.go_to(21)
  job.inspect(:footing, :passed, ["S-101"], "Six piers, each 48 in. deep.")
  job.go_to(8)
  job.inspect(:framing, :failed, ["S-101"], "The ledger is nailed, and the drawing shows bolts.")
  job.note(cast.inspector, "Second nailed ledger from this crew since the fall.")
  job.go_to(5)
  job.revise("S-101", "1", "Ledger fixed with structural screws in place of bolts.")
  job.go_to(3)
  job.send_back("Give the screws' make and spacing for a 14 ft span.")
  job
}

// Two mistakes, each corrected by a later entry.
fn basement(cast: Cast, today: Date) -> Job {
  site = Site {
    address: "16 Old Tannery Row",
    work: "Basement finished as a bedroom and bath",
    owner: "Grace Lindqvist",
  }

  var job = Job(cast, today, 22, site, [:framing, :plumbing, :electrical, :final_building])
  job.submit_each([
    ("A-101", "Basement plan"), ("E-101", "Power and alarms"), ("P-101", "Bath and ejector"),
  ])
  job.go_to(19)
  job.approve()
  job.go_to(13)
  job.revise("A-101", "1", "Escape window moved to the east wall.")
  job.go_to(11)
  job.approve()
  job.go_to(10)
  job.record(
    :rescinded(SheetRevision { sheet: "A-101", label: "1" }),
    "The window well would be inside the side setback.",
  )
  job.go_to(7)
  job.inspect(:plumbing, :passed, ["P-101"], "Drains held their test.")
  job.strike_last_result("Entered on the wrong permit.")
  job.go_to(4)
  job.inspect(:framing, :passed, ["A-101"], "Fire blocking is in place.")
  job
}

// Just issued, with its first drawings waiting as a set.
fn porch(cast: Cast, today: Date) -> Job {
  site = Site {
    address: "9 Meetinghouse Hill",
    work: "Front porch rebuilt",
    owner: "Samuel Oyelaran",
  }

  var job = Job(cast, today, 3, site, [:footing, :framing, :final_building])
  job.submit_set("Permit set", [
    ("G-001", "Cover sheet and site plan"),
    ("A-101", "Plan and elevation"),
    ("A-501", "Guard and stair details"),
    ("S-101", "Footings and framing"),
  ])
  job
}

// A quick job at the addition's address, already closed.
fn water_heater(cast: Cast, today: Date) -> Job {
  site = Site {
    address: "42 Larkspur Lane",
    work: "Water heater replaced and moved",
    owner: "Nadia Haddad",
  }

  var job = Job(cast, today, 2, site, [:plumbing])
  job.submit_each([("P-101", "Heater and piping")])
  job.approve()
  job.go_to(1)
  job.inspect(:plumbing, :passed, ["P-101"], "Relief valve and pan are piped as drawn.")
  job.record(:closed, "Every inspection has passed.")
  job
}
