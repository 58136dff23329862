# Reviews

## 2027-01-09, at 34c156a

I ran the built server over HTTP and in Chromium, at desktop, phone and print sizes. I tried 31 pairs of addresses, pasted rows, odd files, dates and entry numbers, Back and Forward, and a permit of 1,201 sheets and 27 results, whose screens open in about 5 seconds. I also tried a stranger and a visitor, joining with an invited address, a repeated call, 60 three-way races on a set, a restart under an open form, and a kill during 1,062 submissions. No saved entry was lost or doubled, and no contractor learned of a staff note or of another's permit.

### Bugs, worst first

**1. Ditto marks in pasted rows drop a sheet from the set, with no message.**
- Input: A-101 to A-104 are in force at Rev 0, and Framing has passed against A-103. Carl pastes these four lines into Submit a set, with a tab for each →, and submits it. Raymond approves it.

      A-101→1→First floor→Windows moved
      A-102→1→Second floor→"
      A-103→1→Roof→"
      A-104→1→Sections→New stair

- Right answer: four rows, since NOTES.md says "Pasted rows are a line each". The set would then be refused at row 2, whose description has no letter or digit, and Carl could mend it.
- What it did: the form has 3 rows, and A-102's description is `A-103→1→Roof`. The set is accepted and approved. A-103 stays at Rev 0, Framing isn't flagged, and the permit is ready to close.

**2. A dialog stays open on a past view, where it can say that nothing will be flagged, and still approves.**
- Input: Set 1 has A-1 and A-2 at Rev 0, and is approved (entries 2 and 3). Set 2 has both at Rev 1, and is waiting (entry 4). Framing then passes against A-1 (entry 5). Raymond opens A-1's history, chooses entry 4 and then entry 3, closes that panel and presses Back to today. He presses Approve on Set 2, and is rightly told that it will flag Framing. He presses the browser's Back button.
- Right answer: the past view has nothing to press. NOTES.md says "A past view has no buttons that change anything", and that the reviewer sees which passes will be flagged before approving a set.
- What it did: the page is as it stood just after entry 4, and the dialog is still open. It now says "No passed inspection will be flagged." Approve it approves the set, and flags Framing.
- A single revision's dialog does the same, and so does Forward. In the sample town, at the addition at 42 Larkspur Lane, press A-101's Rev 0 bar on the chart, Back, Approve on S-201 Rev 1, and Forward. The warning about Framing goes, and Approve it stays.

**3. A contractor isn't told that an approval was rescinded, if they had sent in a later revision before that.**
- Input: A-101 Rev 0 and then Rev 1 are approved. Carl submits Rev 2, and withdraws it. Raymond then rescinds Rev 1.
- Right answer: Carl's worklist has "A-101 Rev 1 was rescinded", since he's building to a drawing that's no longer approved. It does if there was no Rev 2, and a set that's rescinded after the same steps is an item too. NOTES.md gives that rule only for sets.
- What it did: his worklist has nothing for the permit, and its Drawings tab has no Not approved section. The sheet just reads Rev 0 again, and the rescinding is named only in the history. There's no item either if Rev 2 is still waiting. If Rev 2 was returned, he's told only of that.

**4. The offer of the sample town miscounts it.**
- Input: the admin opens an empty register.
- Right answer: seven permits, as README.md says.
- What it did: it says "This adds six invented permits", and then loads seven.

### For the owner to decide

I saw each of these. None breaks a stated rule, and most are deliberate, but each could hurt someone.
- **A contractor isn't told of another contractor's permit at their address.** So they can still arrive not knowing, which the ticket set out to stop. It's an open question in NOTES.md.
- **Addresses that look the same may not match,** and an empty list gives no hint of that. O'Brien Way doesn't match O’Brien Way, with a phone's curly apostrophe. Nor does an address match itself with an invisible character pasted in, such as U+200E or U+200B.
- **A set's unsent rows are easily lost.** Escape closes the form without asking, and it reopens empty. After a reload, the notice quotes the set's name and description, but none of its rows.
- **A pasted heading becomes a sheet.** `Sheet→Rev→Title→Description` is accepted as SHEET Rev REV, and a permit never loses a sheet.
- **A returned set leaves the contractor's worklist too soon.** Submitting one of its four sheets, and withdrawing that, leaves no item, though none of the four has been approved.
- **A permit can be closed with a revision waiting,** even one of a sheet that its only pass checked.
- **A slip in a sheet's number flags nothing.** With A-110 Rev 1 approved in place of A-101 Rev 1, the permit stays ready to close.
- **A technician can waive an inspection on what was their own permit,** by first passing it to another contractor themselves.
- **A clock that's set back changes a finished day.** A day that had shown Rev 0 in force then showed Rev 1.
- **Uploads have no quota.** One contractor saved eight files of 24 MB in a row, and none can be removed. I didn't fill a disk.
- **A TIFF scan is refused** with "Choose a PDF or a picture", though it is a picture. Nothing says which kinds are taken.
- **An extract's table has only 1,000 sheets at a time,** so the rest have to be printed apart. It does say "1–1,000 of 1,201".

## 2027-01-09, a second review, at 03fa92e

I looked where the review above didn't, on the built server over HTTP and in Chromium. The code hasn't changed since, so its four bugs are still open.
- **Damage:** a data file that was cut short, changed or missing, damaged and missing drawings, a second server on one folder, and a limit on file size in place of a full disk. Each was refused with an error, and every note that was accepted before the limit survived a kill.
- **Open pages:** two people amending at once, a lost reply, no network, a session that ends under a form, a demotion, a permit that's passed on, a shared device, ten tabs, and midnight (in a scene). Nothing was doubled or shown to the wrong person.
- **Input and output:** real pastes, typed dates, other time zones, a 14,400-pixel scan, extracts printed to PDF, and a technician inviting an invited reviewer's address in eight spellings.
- **Size:** 10,093 permits are listed and searched in under 20 ms. A permit with 31 sets, 124 passes and 1,860 flags opens in 1.5 to 3.3 seconds.
- **Not tried:** backing up and restoring, since `stet deploy docker` doesn't run with this copy of Stet, and so made no out/backup.

### Bugs, worst first

Both are small.

**1. A pasted title of two lines has its words run together, and the next revision saves it that way.**
- Input: Carl pastes these two rows into Submit a set, as a spreadsheet copies them when a title's cell has a line break. Each → is a tab. Raymond approves the set. Carl then presses Revise on each sheet, and types only a description. Raymond approves both.

      A-103→0→"Plan, level 1
      2 of 3"
      A-104→0→"Second floor
      framing plan"

- Right answer: the titles stay "Plan, level 1 2 of 3" and "Second floor framing plan", as the Sheets table shows them after the set, since nobody edited them.
- What it did: the titles in force become "Plan, level 12 of 3" and "Second floorframing plan". The set's form also shows them run together, which isn't what it saves.

**2. The technician's worklist gives the wrong date for how long a permit has been ready to close.**
- Input: in the sample town, Teresa's worklist has "Ready to close, 118 Main Street, Since Jan 7, 2027". On Jan 8, Marisol submits a revision of A-101 there, which nobody has decided on.
- Right answer: still since Jan 7. A waiting revision doesn't stop a permit from being closed, and the permit's own page for Jan 7 says "Ready to close".
- What it did: "Since Jan 8, 2027".

### For the owner to decide

I saw each of these. None breaks a stated rule, but each could hurt someone.
- **A withdrawn title comes back.** A-101 is in force as "First floor". Carl submits Rev 1 as "Roof framing" by mistake, and withdraws it. He then leaves A-101's title empty in a set, whose form says that the sheet "keeps its title". Once that's approved, A-101 is "Roof framing". NOTES.md does say "its latest title".
- **An inspector's tick moves to a revision that they didn't check.** Imani ticks A-101 Rev 0, and Rev 1 is approved while she types. Her first press is refused with "this has changed since you opened it", which doesn't say what has. The box stays ticked, and now reads Rev 1. A second press records a pass against Rev 1, with no flag.
- **Approving a single revision doesn't say what it replaces,** as approving a set does. So a returned Rev 1 that's sent in again supersedes Rev 2, with no warning.
- **Add a sheet can replace a different drawing.** Adding "Deck plan" as A-101, which is "First floor", is refused only with "Use a new label". As Rev A it's accepted, and once approved it takes the floor plan's place.
- **The history never gives a sheet's title, or says that it changed.** So none of the changes of title above is named there.
- **Someone can inspect their own earlier work.** A contractor whose permit was passed on, and who was then made an inspector, passed Framing against the drawing that they had submitted. That made the permit ready to close. A reviewer is stopped in the same position.
- **A set still reads Approved after each of its revisions has been rescinded singly.** Its card and its list of sheets give no sign of that.
- **A name can't be corrected once its invitation is accepted,** so a misspelling goes on every later entry.
- **Previous change and Next change go by days, even from an entry.** Just after entry 3 at the addition at 42 Larkspur Lane, Previous change is disabled, and Next change goes past entries 4 and 5 to the end of the day.
- **A search for a house number also matches permit numbers.** "27 Mill Lane" found all eleven of 2027's permits at 12 Mill Lane.
