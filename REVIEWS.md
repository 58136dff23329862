# Reviews

## 2027-01-09, at 34c156a

I ran the built server over HTTP and in Chromium, at desktop, phone and print sizes. I tried 31 pairs of addresses, pasted rows, odd files, dates and entry numbers, Back and Forward, and a permit of 1,201 sheets and 27 results, whose screens open in about 5 seconds. I also tried a stranger and a visitor, joining with an invited address, a repeated call, 60 three-way races on a set, a restart under an open form, and a kill during 1,062 submissions. No saved entry was lost or doubled, and no contractor learned of a staff note or of another's permit.

### Bugs, worst first

**1. Ditto marks in pasted rows drop a sheet from the set, with no message.**
- Input: A-101 to A-104 are in force at Rev 0, and Framing has passed against A-103. Carl pastes these four lines into Submit a set, with a tab for each →, and submits it. Raymond approves it.

      A-101→1→First floor→Windows moved
      A-102→1→Second floor→"
      A-103→1→Roof→"
      A-104→1→Sections→New stair

- Right answer: four rows, since NOTES.md says "Pasted rows are a line each". The set would then be refused at row 2, whose description has no letter or digit, and Carl could mend it.
- What it did: the form has 3 rows, and A-102's description is `A-103→1→Roof`. The set is accepted and approved. A-103 stays at Rev 0, Framing isn't flagged, and the permit is ready to close.

**2. A dialog stays open on a past view, where it can say that nothing will be flagged, and still approves.**
- Input: Set 1 has A-1 and A-2 at Rev 0, and is approved (entries 2 and 3). Set 2 has both at Rev 1, and is waiting (entry 4). Framing then passes against A-1 (entry 5). Raymond opens A-1's history, chooses entry 4 and then entry 3, closes that panel and presses Back to today. He presses Approve on Set 2, and is rightly told that it will flag Framing. He presses the browser's Back button.
- Right answer: the past view has nothing to press. NOTES.md says "A past view has no buttons that change anything", and that the reviewer sees which passes will be flagged before approving a set.
- What it did: the page is as it stood just after entry 4, and the dialog is still open. It now says "No passed inspection will be flagged." Approve it approves the set, and flags Framing.
- A single revision's dialog does the same, and so does Forward. In the sample town, at the addition at 42 Larkspur Lane, press A-101's Rev 0 bar on the chart, Back, Approve on S-201 Rev 1, and Forward. The warning about Framing goes, and Approve it stays.

**3. A contractor isn't told that an approval was rescinded, if they had sent in a later revision before that.**
- Input: A-101 Rev 0 and then Rev 1 are approved. Carl submits Rev 2, and withdraws it. Raymond then rescinds Rev 1.
- Right answer: Carl's worklist has "A-101 Rev 1 was rescinded", since he's building to a drawing that's no longer approved. It does if there was no Rev 2, and a set that's rescinded after the same steps is an item too. NOTES.md gives that rule only for sets.
- What it did: his worklist has nothing for the permit, and its Drawings tab has no Not approved section. The sheet just reads Rev 0 again, and the rescinding is named only in the history. There's no item either if Rev 2 is still waiting. If Rev 2 was returned, he's told only of that.

**4. The offer of the sample town miscounts it.**
- Input: the admin opens an empty register.
- Right answer: seven permits, as README.md says.
- What it did: it says "This adds six invented permits", and then loads seven.

### For the owner to decide

I saw each of these. None breaks a stated rule, and most are deliberate, but each could hurt someone.
- **A contractor isn't told of another contractor's permit at their address.** So they can still arrive not knowing, which the ticket set out to stop. It's an open question in NOTES.md.
- **Addresses that look the same may not match,** and an empty list gives no hint of that. O'Brien Way doesn't match O’Brien Way, with a phone's curly apostrophe. Nor does an address match itself with an invisible character pasted in, such as U+200E or U+200B.
- **A set's unsent rows are easily lost.** Escape closes the form without asking, and it reopens empty. After a reload, the notice quotes the set's name and description, but none of its rows.
- **A pasted heading becomes a sheet.** `Sheet→Rev→Title→Description` is accepted as SHEET Rev REV, and a permit never loses a sheet.
- **A returned set leaves the contractor's worklist too soon.** Submitting one of its four sheets, and withdrawing that, leaves no item, though none of the four has been approved.
- **A permit can be closed with a revision waiting,** even one of a sheet that its only pass checked.
- **A slip in a sheet's number flags nothing.** With A-110 Rev 1 approved in place of A-101 Rev 1, the permit stays ready to close.
- **A technician can waive an inspection on what was their own permit,** by first passing it to another contractor themselves.
- **A clock that's set back changes a finished day.** A day that had shown Rev 0 in force then showed Rev 1.
- **Uploads have no quota.** One contractor saved eight files of 24 MB in a row, and none can be removed. I didn't fill a disk.
- **A TIFF scan is refused** with "Choose a PDF or a picture", though it is a picture. Nothing says which kinds are taken.
- **An extract's table has only 1,000 sheets at a time,** so the rest have to be printed apart. It does say "1–1,000 of 1,201".
