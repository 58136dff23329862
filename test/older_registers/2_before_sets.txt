DEMO-2026-0001 | Permit issued to Marisol Vega | Teresa Okafor | Application complete and fees paid. | Requires Footing, Framing, Final building.
DEMO-2026-0001 | A-101 Rev 0 submitted | Marisol Vega | Issued for permit.
DEMO-2026-0001 | S-101 Rev 0 submitted | Marisol Vega | Issued for permit.
DEMO-2026-0001 | A-101 Rev 0 approved | Raymond Voss | Reviewed for code compliance.
DEMO-2026-0001 | S-101 Rev 0 approved | Raymond Voss | Reviewed for code compliance.
DEMO-2026-0001 | Footing passed | Imani Brooks | Forms at 48 in. on undisturbed soil. | Checked against S-101 Rev 0.
DEMO-2026-0001 | Framing passed | Imani Brooks | Trusses tied down as drawn. | Checked against A-101 Rev 0, S-101 Rev 0.
DEMO-2026-0001 | Final building passed | Imani Brooks | Work complete. | Checked against A-101 Rev 0.
DEMO-2026-0001 | Permit closed | Teresa Okafor | Every inspection has passed.
DEMO-2026-0001 | 2026-08-27
DEMO-2026-0001 | 2026-09-02 | A-101 Rev 0 | S-101 Rev 0
DEMO-2026-0001 | 2026-09-14 | A-101 Rev 0 | S-101 Rev 0
DEMO-2026-0001 | 2026-10-02 | A-101 Rev 0 | S-101 Rev 0
DEMO-2026-0001 | 2026-10-20 | A-101 Rev 0 | S-101 Rev 0
DEMO-2026-0001 | 2026-10-21 | A-101 Rev 0 | S-101 Rev 0
DEMO-2026-0002 | Permit issued to Marisol Vega | Teresa Okafor | Application complete and fees paid. | Requires Rough plumbing, Mechanical, Fire protection, Final building.
DEMO-2026-0002 | A-101 Rev 0 submitted | Marisol Vega | Issued for permit.
DEMO-2026-0002 | M-101 Rev 0 submitted | Marisol Vega | Issued for permit.
DEMO-2026-0002 | P-101 Rev 0 submitted | Marisol Vega | Issued for permit.
DEMO-2026-0002 | A-101 Rev 0 approved | Raymond Voss | Reviewed for code compliance.
DEMO-2026-0002 | M-101 Rev 0 approved | Raymond Voss | Reviewed for code compliance.
DEMO-2026-0002 | P-101 Rev 0 approved | Raymond Voss | Reviewed for code compliance.
DEMO-2026-0002 | Rough plumbing passed | Imani Brooks | Held a 10 ft head for 15 minutes. | Checked against P-101 Rev 0.
DEMO-2026-0002 | P-101 Rev 1 submitted | Marisol Vega | Grease interceptor moved to the rear yard.
DEMO-2026-0002 | P-101 Rev 1 approved | Raymond Voss | Sizing is unchanged, and access is better. | Supersedes Rev 0. | Flags the Rough plumbing pass in entry 8.
DEMO-2026-0002 | Flag on Rough plumbing cleared | Imani Brooks | Saw the new run under test. The pass stands. | It was raised when P-101 changed, in entry 10.
DEMO-2026-0002 | Mechanical passed | Imani Brooks | Duct welds passed the light test. | Checked against M-101 Rev 0.
DEMO-2026-0002 | Fire protection passed | Imani Brooks | Hood system tripped, and the gas shut off. | Checked against A-101 Rev 0, M-101 Rev 0.
DEMO-2026-0002 | Final building passed | Imani Brooks | Exits and signs are as drawn. | Checked against A-101 Rev 0.
DEMO-2026-0002 | 2026-10-01
DEMO-2026-0002 | 2026-10-08 | A-101 Rev 0 | M-101 Rev 0 | P-101 Rev 0
DEMO-2026-0002 | 2026-10-28 | A-101 Rev 0 | M-101 Rev 0 | P-101 Rev 0
DEMO-2026-0002 | 2026-11-09 | A-101 Rev 0 | M-101 Rev 0 | P-101 Rev 0
DEMO-2026-0002 | 2026-11-12 | A-101 Rev 0 | M-101 Rev 0 | P-101 Rev 1 | 8: P-101 went from Rev 0 to Rev 1, open
DEMO-2026-0002 | 2026-11-18 | A-101 Rev 0 | M-101 Rev 0 | P-101 Rev 1 | 8: P-101 went from Rev 0 to Rev 1, cleared
DEMO-2026-0002 | 2026-11-30 | A-101 Rev 0 | M-101 Rev 0 | P-101 Rev 1 | 8: P-101 went from Rev 0 to Rev 1, cleared
DEMO-2026-0002 | 2026-12-18 | A-101 Rev 0 | M-101 Rev 0 | P-101 Rev 1 | 8: P-101 went from Rev 0 to Rev 1, cleared
DEMO-2026-0002 | 2027-01-07 | A-101 Rev 0 | M-101 Rev 0 | P-101 Rev 1 | 8: P-101 went from Rev 0 to Rev 1, cleared
DEMO-2026-0003 | Permit issued to Carl Dunmore | Teresa Okafor | Application complete and fees paid. | Requires Footing, Foundation, Framing, Rough electrical, Insulation, Final building.
DEMO-2026-0003 | A-101 Rev 0 submitted | Carl Dunmore | Issued for permit.
DEMO-2026-0003 | A-201 Rev 0 submitted | Carl Dunmore | Issued for permit.
DEMO-2026-0003 | E-101 Rev 0 submitted | Carl Dunmore | Issued for permit.
DEMO-2026-0003 | S-101 Rev 0 submitted | Carl Dunmore | Issued for permit.
DEMO-2026-0003 | S-201 Rev 0 submitted | Carl Dunmore | Issued for permit.
DEMO-2026-0003 | A-101 Rev 0 approved | Raymond Voss | Reviewed for code compliance.
DEMO-2026-0003 | A-201 Rev 0 approved | Raymond Voss | Reviewed for code compliance.
DEMO-2026-0003 | E-101 Rev 0 approved | Raymond Voss | Reviewed for code compliance.
DEMO-2026-0003 | S-101 Rev 0 approved | Raymond Voss | Reviewed for code compliance.
DEMO-2026-0003 | S-201 Rev 0 approved | Raymond Voss | Reviewed for code compliance.
DEMO-2026-0003 | Footing passed | Imani Brooks | 20 by 10 in., with two #4 bars. | Checked against S-101 Rev 0.
DEMO-2026-0003 | S-101 Rev 1 submitted | Carl Dunmore | North wall stepped up 16 in. to clear ledge.
DEMO-2026-0003 | S-101 Rev 1 approved | Raymond Voss | The engineer's letter confirms bearing on rock. | Supersedes Rev 0. | Flags the Footing pass in entry 12.
DEMO-2026-0003 | Flag on Footing cleared | Imani Brooks | Stepped footing is pinned to ledge as shown. | It was raised when S-101 changed, in entry 14.
DEMO-2026-0003 | Foundation passed | Imani Brooks | Anchor bolts and damp-proofing in place. | Checked against S-101 Rev 1.
DEMO-2026-0003 | Framing failed | Imani Brooks | No hangers on the joists at the stair opening. | Checked against A-101 Rev 0, S-201 Rev 0.
DEMO-2026-0003 | Framing passed | Imani Brooks | Hangers fitted. The rest is as drawn. | Checked against A-101 Rev 0, S-201 Rev 0.
DEMO-2026-0003 | Rough electrical passed | Imani Brooks | Boxes and cable runs are as drawn. | Checked against A-101 Rev 0, E-101 Rev 0.
DEMO-2026-0003 | A-101 Rev 1 submitted | Carl Dunmore | Kitchen opening widened from 6 ft to 10 ft.
DEMO-2026-0003 | A-101 Rev 1 returned | Raymond Voss | Show the header's size, and how its load reaches the footing.
DEMO-2026-0003 | A-101 Rev 2 submitted | Carl Dunmore | 10 ft kitchen opening, with a triple LVL header on new posts.
DEMO-2026-0003 | A-101 Rev 2 approved | Raymond Voss | Header and posts agree with the calculations. | Supersedes Rev 0. | Flags the Framing pass in entry 18. | Flags the Rough electrical pass in entry 19.
DEMO-2026-0003 | S-201 Rev 1 submitted | Carl Dunmore | Adds the kitchen header and its posts, to match A-101 Rev 2.
DEMO-2026-0003 | Approval of E-101 Rev 0 rescinded | Raymond Voss | Not stamped. | No revision of E-101 is in force. | Flags the Rough electrical pass in entry 19.
DEMO-2026-0003 | Approval of A-101 Rev 2 rescinded | Raymond Voss | Wrong header. | Rev 0 is back in force. | Flags the Framing pass in entry 18. | Flags the Rough electrical pass in entry 19.
DEMO-2026-0003 | 2026-10-26
DEMO-2026-0003 | 2026-10-30 | A-101 Rev 0 | A-201 Rev 0 | E-101 Rev 0 | S-101 Rev 0 | S-201 Rev 0
DEMO-2026-0003 | 2026-11-09 | A-101 Rev 0 | A-201 Rev 0 | E-101 Rev 0 | S-101 Rev 0 | S-201 Rev 0
DEMO-2026-0003 | 2026-11-13 | A-101 Rev 0 | A-201 Rev 0 | E-101 Rev 0 | S-101 Rev 0 | S-201 Rev 0
DEMO-2026-0003 | 2026-11-17 | A-101 Rev 0 | A-201 Rev 0 | E-101 Rev 0 | S-101 Rev 1 | S-201 Rev 0 | 12: S-101 went from Rev 0 to Rev 1, open
DEMO-2026-0003 | 2026-11-20 | A-101 Rev 0 | A-201 Rev 0 | E-101 Rev 0 | S-101 Rev 1 | S-201 Rev 0 | 12: S-101 went from Rev 0 to Rev 1, cleared
DEMO-2026-0003 | 2026-12-08 | A-101 Rev 0 | A-201 Rev 0 | E-101 Rev 0 | S-101 Rev 1 | S-201 Rev 0 | 12: S-101 went from Rev 0 to Rev 1, cleared
DEMO-2026-0003 | 2026-12-11 | A-101 Rev 0 | A-201 Rev 0 | E-101 Rev 0 | S-101 Rev 1 | S-201 Rev 0 | 12: S-101 went from Rev 0 to Rev 1, cleared
DEMO-2026-0003 | 2026-12-16 | A-101 Rev 0 | A-201 Rev 0 | E-101 Rev 0 | S-101 Rev 1 | S-201 Rev 0 | 12: S-101 went from Rev 0 to Rev 1, cleared
DEMO-2026-0003 | 2026-12-21 | A-101 Rev 0 | A-201 Rev 0 | E-101 Rev 0 | S-101 Rev 1 | S-201 Rev 0 | 12: S-101 went from Rev 0 to Rev 1, cleared
DEMO-2026-0003 | 2026-12-23 | A-101 Rev 0 | A-201 Rev 0 | E-101 Rev 0 | S-101 Rev 1 | S-201 Rev 0 | 12: S-101 went from Rev 0 to Rev 1, cleared
DEMO-2026-0003 | 2026-12-28 | A-101 Rev 0 | A-201 Rev 0 | E-101 Rev 0 | S-101 Rev 1 | S-201 Rev 0 | 12: S-101 went from Rev 0 to Rev 1, cleared
DEMO-2026-0003 | 2026-12-31 | A-101 Rev 2 | A-201 Rev 0 | E-101 Rev 0 | S-101 Rev 1 | S-201 Rev 0 | 12: S-101 went from Rev 0 to Rev 1, cleared | 18: A-101 went from Rev 0 to Rev 2, open | 19: A-101 went from Rev 0 to Rev 2, open
DEMO-2026-0003 | 2027-01-06 | A-101 Rev 2 | A-201 Rev 0 | E-101 Rev 0 | S-101 Rev 1 | S-201 Rev 0 | 12: S-101 went from Rev 0 to Rev 1, cleared | 18: A-101 went from Rev 0 to Rev 2, open | 19: A-101 went from Rev 0 to Rev 2, open
DEMO-2026-0003 | 2027-01-08 | A-101 Rev 0 | A-201 Rev 0 | S-101 Rev 1 | S-201 Rev 0 | 12: S-101 went from Rev 0 to Rev 1, cleared | 18: A-101 went from Rev 0 to Rev 2, open | 19: A-101 went from Rev 0 to Rev 2, open | 19: E-101 went from Rev 0 to no approved revision, open | 18: A-101 went from Rev 2 to Rev 0, open | 19: A-101 went from Rev 2 to Rev 0, open
DEMO-2026-0004 | Permit issued to Carl Dunmore | Teresa Okafor | Application complete and fees paid. | Requires Footing, Framing, Final building.
DEMO-2026-0004 | A-101 Rev 0 submitted | Carl Dunmore | Issued for permit.
DEMO-2026-0004 | S-101 Rev 0 submitted | Carl Dunmore | Issued for permit.
DEMO-2026-0004 | A-101 Rev 0 approved | Raymond Voss | Reviewed for code compliance.
DEMO-2026-0004 | S-101 Rev 0 approved | Raymond Voss | Reviewed for code compliance.
DEMO-2026-0004 | Footing passed | Imani Brooks | Six piers, each 48 in. deep. | Checked against S-101 Rev 0.
DEMO-2026-0004 | Framing failed | Imani Brooks | The ledger is nailed, and the drawing shows bolts. | Checked against S-101 Rev 0.
DEMO-2026-0004 | S-101 Rev 1 submitted | Carl Dunmore | Ledger fixed with structural screws in place of bolts.
DEMO-2026-0004 | S-101 Rev 1 returned | Raymond Voss | Give the screws' make and spacing for a 14 ft span.
DEMO-2026-0004 | 2026-11-27
DEMO-2026-0004 | 2026-12-02 | A-101 Rev 0 | S-101 Rev 0
DEMO-2026-0004 | 2026-12-10 | A-101 Rev 0 | S-101 Rev 0
DEMO-2026-0004 | 2026-12-29 | A-101 Rev 0 | S-101 Rev 0
DEMO-2026-0004 | 2027-01-01 | A-101 Rev 0 | S-101 Rev 0
DEMO-2026-0004 | 2027-01-05 | A-101 Rev 0 | S-101 Rev 0
DEMO-2026-0005 | Permit issued to Marisol Vega | Teresa Okafor | Application complete and fees paid. | Requires Framing, Rough plumbing, Rough electrical, Final building.
DEMO-2026-0005 | A-101 Rev 0 submitted | Marisol Vega | Issued for permit.
DEMO-2026-0005 | E-101 Rev 0 submitted | Marisol Vega | Issued for permit.
DEMO-2026-0005 | P-101 Rev 0 submitted | Marisol Vega | Issued for permit.
DEMO-2026-0005 | A-101 Rev 0 approved | Raymond Voss | Reviewed for code compliance.
DEMO-2026-0005 | E-101 Rev 0 approved | Raymond Voss | Reviewed for code compliance.
DEMO-2026-0005 | P-101 Rev 0 approved | Raymond Voss | Reviewed for code compliance.
DEMO-2026-0005 | A-101 Rev 1 submitted | Marisol Vega | Escape window moved to the east wall.
DEMO-2026-0005 | A-101 Rev 1 approved | Raymond Voss | Reviewed for code compliance. | Supersedes Rev 0.
DEMO-2026-0005 | Approval of A-101 Rev 1 rescinded | Raymond Voss | The window well would be inside the side setback. | Rev 0 is back in force.
DEMO-2026-0005 | Rough plumbing passed | Imani Brooks | Drains held their test. | Checked against P-101 Rev 0.
DEMO-2026-0005 | Rough plumbing result in entry 11 struck out | Imani Brooks | Entered on the wrong permit.
DEMO-2026-0005 | Framing passed | Imani Brooks | Fire blocking is in place. | Checked against A-101 Rev 0.
DEMO-2026-0005 | 2026-12-09
DEMO-2026-0005 | 2026-12-14 | A-101 Rev 0 | E-101 Rev 0 | P-101 Rev 0
DEMO-2026-0005 | 2026-12-22 | A-101 Rev 0 | E-101 Rev 0 | P-101 Rev 0
DEMO-2026-0005 | 2026-12-24 | A-101 Rev 1 | E-101 Rev 0 | P-101 Rev 0
DEMO-2026-0005 | 2026-12-25 | A-101 Rev 0 | E-101 Rev 0 | P-101 Rev 0
DEMO-2026-0005 | 2026-12-30 | A-101 Rev 0 | E-101 Rev 0 | P-101 Rev 0
DEMO-2026-0005 | 2027-01-04 | A-101 Rev 0 | E-101 Rev 0 | P-101 Rev 0
DEMO-2027-0001 | Permit issued to Carl Dunmore | Teresa Okafor | Application complete and fees paid. | Requires Footing, Framing, Final building.
DEMO-2027-0001 | A-101 Rev 0 submitted | Carl Dunmore | Issued for permit.
DEMO-2027-0001 | S-101 Rev 0 submitted | Carl Dunmore | Issued for permit.
DEMO-2027-0001 | 2027-01-05
